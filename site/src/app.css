header { display: flex; align-items: center; gap: 0.25rem 0.75rem; padding: 0.6rem 1.25rem; }
hgroup { display: block; margin-inline-end: auto; }
h1 { font-size: 1.45rem; }
hgroup p { margin: 0; color: var(--muted-foreground); }

@media (max-width: 56rem) {
  header { gap: 0; padding: 0.35rem 0.25rem 0.35rem 0.75rem; }
  hgroup p.familiar { display: none; }
}

@media (max-width: 36rem) {
  header { flex-wrap: wrap; }
  hgroup { display: contents; }
  h1 { flex: 1; font-size: 1rem; line-height: 1.1; }
  hgroup p { order: 1; width: 100%; font-size: 0.85rem; line-height: 1.25; }
}
