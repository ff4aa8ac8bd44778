/* This keeps what has been typed. The page takes a form that's `hidden` or `display: none` for one
   that was canceled, and drops its text when the screen is left. */
.concealed { visibility: hidden }
form.concealed { position: fixed }

/* The messages scroll by themselves, in the height that the window has left. If that's too little,
   all of this scrolls too. */
.thread { flex: 1; display: flex; flex-direction: column; min-height: 12rem }
@media screen { .thread { contain: size; overflow-y: auto } }

header, .whereabouts, .posts, form { margin: 0; padding: 1rem clamp(1rem, 3vw, 2rem) }
header { display: grid; gap: 0.4rem }
h1 { margin: 0; font-size: 1.4rem; overflow-wrap: anywhere }
p { margin: 0 }
.about, .byline { display: flex; flex-wrap: wrap; align-items: center; gap: 0.15rem 0.5rem }
.about, .whereabouts, .event { overflow-wrap: anywhere }
.about, .byline small, .event { font-size: 0.85rem; color: var(--muted-foreground) }

.whereabouts {
  display: flex; flex-wrap: wrap; justify-content: space-between; gap: 0.25rem 1rem;
  padding-block: 0.6rem; border-block: 1px solid var(--border); background: var(--muted); font-size: 0.9rem;
}
.whereabouts.covered { background: var(--away-tint) }
.whereabouts.personal { background: var(--personal-tint) }

.posts { flex: 1; display: flex; flex-direction: column; gap: 1.1rem; min-height: 10rem; overflow-y: auto; list-style: none }
.post { display: grid; grid-template-columns: max-content minmax(0, 42rem); gap: 0.75rem; margin: 0 }
.post p {
  width: fit-content; margin-top: 0.3rem; padding: 0.6rem 0.9rem; background: var(--card);
  border: 1px solid var(--border); border-radius: 0.2rem 0.8rem 0.8rem; white-space: pre-wrap; overflow-wrap: anywhere;
}
.mine p { background: var(--primary-tint) }
.event { display: flex; align-items: center; gap: 0.5rem; margin: 0 }
.event::before, .event::after { content: ""; flex: 1; border-top: 1px solid var(--border) }

form { gap: 0.6rem; max-width: none; border-top: 1px solid var(--border); background: var(--card) }
textarea { width: 100%; min-height: 4rem; max-height: 30dvh }
