.route { display: grid; grid-template-columns: 3.2em 1fr; gap: 1px 8px; margin: 0; font-size: 0.82rem }
dt, dd { margin: 0; font-size: inherit; font-weight: normal; overflow-wrap: anywhere }
dt { color: var(--muted-foreground); white-space: nowrap }
