header { display: flex; align-items: center; gap: 0.25rem 0.75rem; padding: 0.6rem 1.25rem; }
hgroup { display: block; margin-inline-end: auto; }
h1 { font-size: 1.45rem; }
hgroup p { margin: 0; color: var(--muted-foreground); }
