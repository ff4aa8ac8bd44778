@import "stet/look";

@palette { color: #3d5a98; gray: warm }

/* Amber means that someone is away, and violet that something is personal. */
:root {
  --away: light-dark(#b7791f, #e3b25c);
  --away-tint: color-mix(in srgb, #f0b440 14%, var(--card));
  --personal: light-dark(#6b3fa8, #c5a8f2);
  --personal-tint: color-mix(in srgb, var(--personal) 11%, var(--card));
  --primary-tint: color-mix(in srgb, var(--primary-text) 10%, var(--card));
}

.shell > header { padding-inline: 1rem }
.screen { display: flex; flex-direction: column; min-width: 0; min-height: calc(100dvh - var(--look-bars)) }
.screen > main { width: 100% }
.badge.personal { background: var(--personal-tint); color: var(--personal) }

.sign-in { width: 100%; max-width: 24rem; margin-inline: auto }
.signed-out { visibility: hidden }
.sign-in-again { width: 26rem; border: 0; background: none; box-shadow: none }
.sign-in-again[open] { display: grid; gap: 1rem }
.sign-in-again > .row { order: -1 }
.sign-in-again::backdrop { background: var(--background) }
fieldset[name=code] { display: contents }

.person { display: inline-flex; align-items: center; gap: 0.5rem }
.addressed { overflow-wrap: anywhere }
.addressed small { display: block; font: 0.85rem/1.5 var(--font-sans); letter-spacing: normal; color: var(--muted-foreground) }
.capitalized { text-transform: capitalize }
blockquote {
  margin: 0; padding-inline-start: 0.6rem; border-inline-start: 2px solid var(--away);
  font-size: 0.85rem; white-space: pre-wrap; overflow-wrap: anywhere;
}
.refusal { margin: 2rem }
