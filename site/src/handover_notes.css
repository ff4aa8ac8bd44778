details { margin: 0; padding: 0 clamp(1rem, 3vw, 2rem); border: 0; border-bottom: 1px solid var(--border); background: var(--card) }
summary { padding-block: 0.5rem; font-size: 0.9rem }
small { font-weight: 400; color: var(--muted-foreground) }
.notes { display: grid; gap: 0.4rem; max-height: 20dvh; margin: 0; overflow-y: auto }
.note { color: var(--foreground) }
form { margin: 0; padding-block: 0.5rem 0.75rem }
