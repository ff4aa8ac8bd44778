ul, li { margin: 0; padding: 0; list-style: none }
a {
  position: relative; display: grid; grid-template-columns: auto minmax(0, 1fr); gap: 0.75rem;
  padding: 0.75rem 1.75rem 0.75rem 1rem; border-bottom: 1px solid var(--border);
  color: inherit; text-decoration: none; outline-offset: -2px;
}
a:hover { background: var(--muted) }
a[aria-current] { background: var(--primary-tint); box-shadow: inset 3px 0 var(--primary) }
.subject, small { display: block; overflow: hidden; text-overflow: ellipsis; white-space: nowrap }
.subject { font-weight: 500 }
small { color: var(--muted-foreground) }
.badge { margin-block-start: 0.3rem; margin-inline-end: 0.3rem }
.unread .subject { font-weight: 700 }
.unread::after {
  content: ""; position: absolute; top: 1.2rem; inset-inline-end: 0.9rem;
  width: 0.5rem; height: 0.5rem; border-radius: 50%; background: var(--primary-text);
}
.none { margin: 0; padding: 1.5rem 1rem; text-align: center; color: var(--muted-foreground) }
