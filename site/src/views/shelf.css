.shelf {
  flex: 1 0 auto;
  padding: 8px 14px 12px;
  border-top: 4px solid light-dark(#c9a979, #6d573a);
  background: light-dark(#f6efe3, #1c1913);
}

.landing { background: var(--success-soft); box-shadow: inset 0 0 0 2px var(--success-mark) }
header { display: flex; align-items: center; gap: 12px; margin-bottom: 6px }
h2 { margin: 0; font-size: 0.98rem }
p { flex: 1; margin: 0; color: var(--muted-foreground); font-size: 0.82rem }

ul { display: flex; flex-wrap: wrap; align-items: start; gap: 8px; margin: 0; padding: 0; list-style: none }
li { flex: 1 1 170px; margin: 0; padding: 3px 0; border: 1px solid var(--border); border-radius: var(--radius); background: var(--card) }

/* The shelf stays in view below the machines, so that a part can always be dropped on it. */
@media screen and (min-width: 900px) {
  .shelf { flex-basis: clamp(88px, 40vh - 200px, 180px); overflow: auto }
  li { flex: 0 0 200px }
}
