.choices { display: grid; gap: 2px }
.choices :global(button) { justify-content: start; font-weight: normal }
p { margin: 0 0 6px; color: var(--muted-foreground); font-size: 0.82rem }
