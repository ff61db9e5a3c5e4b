.part { margin: 0; padding: 0 1rem; border: 0; border-bottom: 1px solid var(--border) }
.part[open] { padding-bottom: 1rem }
summary { display: flex; align-items: center; gap: 0.5rem; padding-block: 0.75rem }
summary b { flex: 1; font-weight: 600 }
summary small { color: var(--muted-foreground); font-weight: 400 }
p { margin: 0 }
