.helpers { display: flex; flex-wrap: wrap; gap: 0.75rem 2rem; padding: 0 0 0.75rem }
.helpers li { margin: 0 }
small { display: block; color: var(--muted-foreground) }

.outcomes { display: grid; grid-template-columns: repeat(auto-fit, minmax(16rem, 1fr)); gap: 1.5rem; align-items: start }
.outcome { display: grid; gap: 0.75rem; padding-top: 0.75rem; border-top: 3px solid var(--outcome) }
.open { --outcome: var(--away) }
.held { --outcome: var(--personal) }
.settled { --outcome: light-dark(#2c7a4b, #7ccf9c) }
.handed_on { --outcome: var(--primary-text) }
h2 { margin: 0; font-size: 1rem }
.figure { font-size: 2rem; color: var(--outcome) }

.card { position: relative; display: grid; justify-items: start; gap: 0.3rem; padding: 0.9rem 1rem; overflow-wrap: anywhere }
.card > * { margin: 0 }
.card:has(a):hover { border-color: var(--outcome) }
h3 { margin: 0; font-size: 1rem }
h3 a { color: inherit; text-decoration: none }

/* The link covers the whole card. */
h3 a::after { content: ""; position: absolute; inset: 0 }
article p { display: -webkit-box; margin: 0.25rem 0; overflow: hidden; -webkit-box-orient: vertical; -webkit-line-clamp: 4 }
