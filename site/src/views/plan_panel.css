.plan { height: 100%; padding: 16px; overflow: auto; background: var(--card) }
.plan:focus-visible { outline: 2px solid var(--primary); outline-offset: -2px }
.eyebrow { margin: 0; color: var(--primary-text); font-size: 0.72rem; font-weight: 700; letter-spacing: 0.08em; text-transform: uppercase }
h2 { margin: 0; font-size: 1.35rem }
header p { margin: 2px 0 0; color: var(--muted-foreground) }
section { margin-top: 18px }
h3 { display: flex; align-items: baseline; justify-content: space-between; gap: 8px; margin: 0 0 6px; font-size: 0.95rem }
h3 small, h4 small { color: var(--muted-foreground); font-size: 0.78rem; font-weight: normal; white-space: nowrap }
ol, ul { display: grid; gap: 6px; margin: 0; padding: 0; list-style: none }

.step {
  display: grid;
  grid-template-columns: auto 1fr auto;
  align-items: center;
  gap: 4px 8px;
  margin: 0;
  padding: 8px 10px 10px;
  border: 1px solid var(--border);
  border-radius: var(--radius);
  break-inside: avoid;
}

.step:is(:hover, :focus-within) { border-color: var(--primary); background: var(--selected) }
h4 { margin: 0; font-size: 0.9rem; overflow-wrap: anywhere }
.detail { grid-column: 1 / -1 }
.why { margin: 6px 0 0; color: var(--muted-foreground); font-size: 0.8rem }
.why strong { color: var(--primary-text) }
.caution, .caution strong { color: var(--warning) }

.stranded li { margin: 0; padding: 8px 10px; border-radius: var(--radius); background: var(--secondary); font-size: 0.85rem }
.stranded span { display: block; color: var(--muted-foreground) }
.extra { white-space: nowrap }
