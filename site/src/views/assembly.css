.assembly { overflow: visible; border: 0; outline: 0; border-radius: 0; background: none; font-size: 0.82rem }
.line :global(.tree-text) { flex: 1; min-width: 0 }
.line-text { display: flex; flex: 1; align-items: center; gap: 5px; min-width: 0 }
.name { min-width: 0; overflow: hidden; text-overflow: ellipsis }
.line[aria-expanded] .name { font-weight: 600 }
.optional .name { color: var(--muted-foreground); font-style: italic }
.tag { color: var(--muted-foreground); font-size: 0.72rem; font-variant-numeric: tabular-nums }
.tag.away { margin-right: -4px; padding: 0 4px; border-radius: 4px; background: var(--lamplight); color: var(--night) }
.fault { color: var(--destructive); font-size: 0.7rem; font-weight: 600 }
.optional .fault { color: var(--muted-foreground) }

.line:is([data-state=failed], [data-state=replaced], [data-state=misfit]) { background: var(--destructive-soft) }
.line:is([data-state=failed], [data-state=replaced]) .name { text-decoration: line-through var(--destructive) }
.line[data-state=empty]:not(:has(.optional)) {
  background: repeating-linear-gradient(-45deg, var(--destructive-soft) 0 6px, transparent 6px 12px);
}

.line:is([data-state=lent], [data-state=shelved]) {
  background: repeating-linear-gradient(-45deg, var(--warning-soft) 0 6px, transparent 6px 12px);
}
.line:is([data-state=lent], [data-state=shelved]) .fault { color: var(--warning) }

/* A folded assembly still shows that something inside it is wrong. */
.line[data-state=ailing][aria-expanded=false] .name { color: var(--destructive) }

.marks { display: flex; gap: 2px; margin-left: auto; font-style: normal }
.marks i { font-style: normal }
[data-takes]::before { content: attr(data-takes) }
[data-gives]::before { content: attr(data-gives) }
.marks [data-gives] { background: var(--card); color: var(--primary-text) }
.line.spotlit { box-shadow: inset 0 0 0 2px var(--primary-text) }

.line { user-select: none; -webkit-user-select: none; -webkit-touch-callout: none }
.line:has(.tag) { cursor: grab }
.line.carried { opacity: 0.35 }
.line.opening { outline: 1.5px dashed var(--success-mark); outline-offset: -2px }
.line.landing[data-state] { outline: 2px solid var(--success-mark); background: var(--success-soft) }

/* In a narrow card, a failed part's name is struck through, and only a screen reader gets the word. */
@container (width < 190px) {
  .line[data-state=failed] .fault { position: absolute; width: 1px; height: 1px; overflow: hidden; clip-path: inset(50%) }

  /* Nothing else shows that a part is replaced, so that word goes under its name. */
  .line[data-state=replaced] .line-text { display: grid; grid-template-columns: minmax(0, 1fr) auto auto; gap: 0 5px }
  .line[data-state=replaced] :is(.name, .fault) { grid-column: 1; line-height: 1.1; white-space: nowrap }
  .line[data-state=replaced] .marks { grid-area: 1 / 2 / 3 }
  .line[data-state=replaced] .tag { grid-area: 1 / 3 / 3 }
}
