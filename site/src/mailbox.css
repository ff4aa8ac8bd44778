.mailbox { flex: 1; display: grid; grid-template-columns: minmax(20rem, 26rem) minmax(0, 1fr); min-height: 0; padding: 0 }
section, article { display: flex; flex-direction: column; min-width: 0; min-height: 0 }
section { border-inline-end: 1px solid var(--border); background: var(--card) }
article { overflow-y: auto }

.toolbar { display: flex; gap: 0.5rem; padding: 1rem 1rem 0.5rem }
.toolbar input { flex: 1; min-width: 0 }
section :global([role=tablist]) { flex: none; padding-inline: 1rem }
.listing { flex: 1; margin: 0; padding: 0; overflow-y: auto }
.count { padding-inline: 0.45em; border-radius: 1em; background: var(--muted); font-size: 0.75rem }
.count.has-unread { background: var(--primary); color: var(--primary-foreground) }
.more { width: 100% }

.group { display: flex; flex-wrap: wrap; align-items: baseline; gap: 0.35rem; padding: 0.6rem 1rem; border-bottom: 1px solid var(--border) }
.group h2 { flex: 1; margin: 0; font: 600 0.85rem var(--font-sans) }
.group small { color: var(--muted-foreground) }
.group :global(.chain), blockquote { width: 100% }
.covering { background: var(--away-tint) }

.nothing-open { display: grid; justify-items: center; gap: 0.5rem; max-width: 26rem; margin: auto; text-align: center }
.nothing-open :global(svg) { width: 3rem; height: 3rem; stroke-width: 1.25; color: var(--primary-text) }
.nothing-open > * { margin: 0 }
.nothing-open p { color: var(--muted-foreground) }

/* On a wide screen, each side scrolls by itself, in the height that the window has left. */
@media screen and (width > 48rem) { .mailbox { contain: size } }

/* A phone shows either the list or the conversation. */
@media (max-width: 48rem) {
  .mailbox { grid-template-columns: minmax(0, 1fr) }
  .is-reading > section, .mailbox:not(.is-reading) > article { display: none }
}
