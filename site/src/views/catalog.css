.link { color: var(--primary-text); font-weight: 500 }
