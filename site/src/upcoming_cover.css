aside { display: grid; gap: 0.25rem; margin: 1rem; padding: 0.75rem; border: 1px dashed var(--away); border-radius: var(--radius) }
h2, p { margin: 0; font-size: 0.85rem }
