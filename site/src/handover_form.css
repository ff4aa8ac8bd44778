form { gap: 0.6rem; max-width: none; margin: 0; padding: 1rem clamp(1rem, 3vw, 2rem); border-top: 1px solid var(--border); background: var(--card) }
p { margin: 0; overflow-wrap: anywhere }
