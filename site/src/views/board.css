.board { position: relative; display: flex; flex-direction: column; height: 100%; min-width: 0 }
h2 { margin: 0; font-size: 0.98rem }

header { display: flex; align-items: center; gap: 12px }
header p { flex: 1; margin: 0; color: var(--muted-foreground); font-size: 0.82rem }
.guide { padding: 10px 14px 6px }
.guide button:last-child { background: var(--card); box-shadow: 0 0 0 1px var(--border) }
.shelf header { margin-bottom: 8px }

.yard { flex: 0 1 auto; min-height: 0; padding: 0 14px 14px; overflow: auto }

.machines {
  display: grid;
  grid-auto-flow: column;
  grid-auto-columns: minmax(200px, 300px);
  gap: 10px;
  margin: 0;
  padding: 4px 0 0;
  align-items: stretch;
}

/* A machine's card fills its row of the sortable list, whose handle sits in the night sky. */
.machines > :global(li) { position: relative; display: block; padding: 0; border: 0; border-radius: 10px; background: none }
.machines > :global(li > button) { position: absolute; top: 4px; left: 3px; z-index: 1; width: 24px; height: 24px; min-height: 0; padding: 5px 7px; color: #dce7f5 }
.machines > :global(li > button:hover) { color: white }

.shelf {
  flex: 1 0 120px;
  padding: 12px 14px;
  overflow: auto;
  border-top: 4px solid light-dark(#c9a979, #6d573a);
  background: light-dark(#f6efe3, #1c1913);
}

.shelf ul { display: flex; flex-wrap: wrap; align-content: start; align-items: start; gap: 8px; margin: 0; padding: 0; list-style: none }
.shelf li { width: 200px; margin: 0; padding: 3px 0; border: 1px solid var(--border); border-radius: var(--radius); background: var(--card) }
.shelf.landing { background: var(--success-soft); box-shadow: inset 0 0 0 2px var(--success-mark) }
