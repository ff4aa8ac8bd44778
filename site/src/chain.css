.chain {
  display: flex; flex-wrap: wrap; align-items: center; gap: 0.15rem 0.4rem;
  margin: 0; padding: 0; list-style: none; font-size: 0.85rem; color: var(--muted-foreground);
}
li { margin: 0; overflow-wrap: anywhere }
.badge { white-space: normal }
li:not(:last-child)::after { content: "→"; margin-inline-start: 0.4rem }
strong { color: var(--foreground); font-weight: 600 }
