main {
  display: grid; grid-template-columns: repeat(auto-fit, minmax(0, 26rem)); place-content: center; align-items: center;
  gap: 2rem 4rem; min-height: 100dvh; padding: 1.5rem;
  background: linear-gradient(150deg, var(--primary-tint), var(--background) 55%, var(--away-tint));
}
.pitch, ul { display: grid; gap: 0.75rem; padding: 0 }
.pitch > *, li { margin: 0 }
.logo { width: 3rem; height: 3rem; color: var(--primary-text) }
h1 { font-size: 2.25rem }
p { font-size: 1.15rem; color: var(--muted-foreground) }
li { display: flex; align-items: center; gap: 0.6rem }
