aside {
  display: flex; flex-wrap: wrap; align-items: center; gap: 0.5rem 0.75rem; padding: 0.6rem 1rem;
  border-bottom: 1px solid var(--border); background: var(--primary-tint);
}
.away { background: var(--away-tint) }
p { flex: 1 1 18rem; margin: 0 }
.small { border: 1px solid var(--border); background: var(--card) }
