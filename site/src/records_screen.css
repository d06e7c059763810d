section { padding: 1rem; border: 1px solid var(--border) }
