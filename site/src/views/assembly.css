.assembly { overflow: visible; border: 0; outline: 0; border-radius: 0; background: none; font-size: 0.82rem }

/* The tree's rows have a fixed height, but these grow with their names. */
.assembly .line { height: auto; min-height: 1.75rem }
@media (pointer: coarse) { .assembly .line { min-height: 2.5rem } }
.line :global(.tree-text) { flex: 1; min-width: 0 }

/* A name wraps at its spaces. What follows it goes to the next line before any word is broken. */
.line-text { display: flex; flex: 1; flex-wrap: wrap; align-items: center; gap: 0 5px; min-width: 0; padding-block: 4px; line-height: 1.2 }
.name { flex: 1 1 min-content; min-width: 0; max-width: max-content; overflow-wrap: break-word }
.numbers { display: flex; flex-wrap: wrap; align-items: center; justify-content: end; gap: 0 5px; margin-left: auto }
.line[aria-expanded] .name { font-weight: 600 }
.optional .name { color: var(--muted-foreground); font-style: italic }
.tag { color: var(--muted-foreground); font-size: 0.72rem; font-variant-numeric: tabular-nums }
.tag.away { margin-right: -4px; padding: 0 4px; border-radius: 4px; background: var(--lamplight); color: var(--night) }
.fault { color: var(--destructive); font-size: 0.7rem; font-weight: 600 }
.optional .fault { color: var(--muted-foreground) }

.line:is([data-state=failed], [data-state=replaced], [data-state=misfit]) { background: var(--destructive-soft) }
.line:is([data-state=failed], [data-state=replaced]) .name { text-decoration: line-through var(--destructive) }
.line[data-state=empty]:not(:has(.optional)) {
  background: repeating-linear-gradient(-45deg, var(--destructive-soft) 0 6px, transparent 6px 12px);
}

.line:is([data-state=lent], [data-state=shelved]) {
  background: repeating-linear-gradient(-45deg, var(--warning-soft) 0 6px, transparent 6px 12px);
}
.line:is([data-state=lent], [data-state=shelved]) .fault { color: var(--warning) }

/* A folded assembly still shows that something inside it is wrong. */
.line[data-state=ailing][aria-expanded=false] .name { color: var(--destructive) }

.marks { display: flex; gap: 2px; font-style: normal }
.marks i { font-style: normal }
[data-takes]::before { content: attr(data-takes) }
[data-gives]::before { content: attr(data-gives) }
.marks [data-gives] { background: var(--card); color: var(--primary-text) }
.line.spotlit { box-shadow: inset 0 0 0 2px var(--primary-text) }

.line { user-select: none; -webkit-user-select: none; -webkit-touch-callout: none }
.line:has(.tag) { cursor: grab }
.line.carried { opacity: 0.35 }
.line.opening { outline: 1.5px dashed var(--success-mark); outline-offset: -2px }
.line.landing[data-state] { outline: 2px solid var(--success-mark); background: var(--success-soft) }

/* In a narrow card, a failed part's name is struck through, and only a screen reader gets the word. */
@container (width < 190px) {
  .line[data-state=failed] .fault { position: absolute; width: 1px; height: 1px; overflow: hidden; clip-path: inset(50%) }
}
