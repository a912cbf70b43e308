.legend {
  display: flex;
  flex-wrap: wrap;
  gap: 4px 18px;
  margin: 0;
  padding: 6px 14px;
  border-top: 1px solid var(--border);
  background: var(--card);
  color: var(--muted-foreground);
  font-size: 0.78rem;
  list-style: none;
}

li { display: flex; align-items: center; gap: 6px; margin: 0 }
.gives { background: none; color: var(--primary-text) }
.away { padding: 0 4px; border-radius: 4px; background: var(--lamplight); color: var(--night) }
