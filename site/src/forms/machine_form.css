.identity { display: grid; grid-template-columns: 3fr 2fr; gap: 12px }
.outline { min-height: 9rem; max-height: 40dvh; font-family: ui-monospace, monospace; font-size: 0.85rem; white-space: pre }
.models { display: flex; flex-wrap: wrap; align-items: center; gap: 6px; font-size: 0.85rem }
.verdict { margin: 0; font-size: 0.85rem }
