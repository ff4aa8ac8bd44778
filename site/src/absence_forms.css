.roomy { width: 44rem }
.dates { display: grid; grid-template-columns: repeat(auto-fit, minmax(9rem, 1fr)); gap: 1rem }
.forecast { padding: 0.75rem 1rem; border-radius: var(--radius); background: var(--muted) }
h3 { margin: 0 0 0.4rem; font-size: 0.85rem }
dl { display: grid; grid-template-columns: 1fr; gap: 0.4rem; margin: 0 }
dl > div { display: flex; flex-wrap: wrap; align-items: baseline; gap: 0 1rem }
dt { width: 11rem; font-size: 0.85rem; color: var(--foreground) }
dd { flex: 1 1 14rem; margin: 0 }
