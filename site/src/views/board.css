.board { position: relative; display: flex; flex-direction: column; height: 100%; min-width: 0 }

.guide { display: flex; flex-wrap: wrap; align-items: center; gap: 6px 8px; padding: 10px 14px 6px }
.guide p { flex: 1 1 20rem; margin: 0; color: var(--muted-foreground); font-size: 0.82rem }
.guide strong { color: var(--foreground) }
.guide button:not(:hover) { background: var(--card) }
.picture { margin-bottom: 12px; width: 260px; overflow: hidden; border-radius: 10px }

.yard { flex: 0 1 auto; min-height: 0; padding: 0 14px 12px; overflow: auto }

.machines {
  display: grid;
  grid-auto-flow: column;
  grid-auto-columns: minmax(min-content, 300px);
  gap: 10px;
  margin: 0;
  padding: 4px 0 0;
  align-items: stretch;
}

/* A machine's card fills its row of the sortable list, whose handle sits in the night sky. */
.machines > :global(li) { position: relative; display: block; min-width: 172px; padding: 0; border: 0; border-radius: 10px; background: none }
.machines > :global(li > button) { position: absolute; top: 4px; left: 3px; z-index: 1; width: 24px; height: 24px; min-height: 0; padding: 5px 7px; color: #dce7f5 }
.machines > :global(li > button:hover) { color: white }
