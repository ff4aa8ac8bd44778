.lanes { overflow-x: auto; border: 1px solid var(--border); border-radius: var(--radius); background: var(--card) }
.lane { display: grid; grid-template-columns: 9rem repeat(21, minmax(0, 1fr)); align-items: center; min-width: 60rem }
.lane + .lane { border-top: 1px solid var(--border) }
.name, .bar { overflow: hidden; text-overflow: ellipsis; white-space: nowrap }
.name { position: sticky; inset-inline-start: 0; align-self: stretch; padding: 0.6rem 0.75rem; background: var(--card) }

.day { display: grid; padding-block: 0.35rem; text-align: center; font-size: 0.75rem; color: var(--muted-foreground) }
.weekend { background: var(--muted) }
.today { background: var(--primary); color: var(--primary-foreground) }

.covered { --tone: var(--primary-text) }
.fallen { --tone: #e09b1a }
.unattended { --tone: var(--destructive) }
.bar, .legend small {
  padding: 0.25rem 0.3rem; border-inline-start: 3px solid var(--tone); border-radius: 0.25rem; font-size: 0.75rem;
  background: color-mix(in srgb, var(--tone) 18%, var(--card)); color: var(--foreground);
}
.bar { margin-inline: 1px }
