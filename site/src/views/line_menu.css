.about {
  display: grid;
  min-width: 100%;
  max-width: 16rem;
  margin: 0 0 4px;
  padding: 6px 8px 8px;
  border-bottom: 1px solid var(--border);
  color: var(--muted-foreground);
  font-size: 0.8rem;
  overflow-wrap: anywhere;
}

strong { color: var(--foreground); font-size: 0.9rem }
.offer { max-width: 22rem; white-space: normal; overflow-wrap: anywhere }
