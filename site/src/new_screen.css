form { width: 100%; max-width: 50rem; padding: 1rem clamp(1rem, 3vw, 2rem) }
h1 { margin: 0; font-size: 1.4rem }
textarea { min-height: 8rem }
.choices { display: grid; grid-template-columns: repeat(auto-fill, minmax(14rem, 1fr)); gap: 0.5rem; width: 100% }
.choice {
  display: flex; align-items: center; gap: 0.6rem; width: auto; padding: 0.55rem 0.75rem; cursor: pointer;
  border: 1px solid var(--border); border-radius: var(--radius); background: var(--card);
}
.choice:has(:checked) { border-color: var(--primary-text); background: var(--primary-tint) }
.choice span { flex: 1; display: grid; overflow-wrap: anywhere }
.choice small:not(.address) { color: var(--muted-foreground) }
