.counts {
  container-type: inline-size;
  display: grid;
  gap: 0.3rem;
  margin: 0;
  padding: 0;
  list-style: none;
}

.counts:empty { display: none; }

/* A row has room for its button, so that the rows below stay put when that comes or goes. */
.counts li {
  display: grid;
  grid-template-columns: auto minmax(0, 1fr) 6.25rem;
  align-items: center;
  gap: 0.3rem;
  min-height: 44px;
  margin: 0;
}

.counts div { display: grid; line-height: 1.25; }
.counts small { color: var(--muted-foreground); font-size: 0.9rem; }
.counts button { min-height: 44px; padding: 0 0.25rem; line-height: 1.2; white-space: normal; }

@container (max-width: 21rem) {
  .counts li { grid-template-columns: auto minmax(0, 1fr) 4rem; }
}

.notice {
  display: grid;
  gap: 0.6rem;
  padding: 0.8rem 1rem;
  border: 1px solid;
  border-radius: var(--radius);
}

.notice h2 { font-size: 1.3rem; }
.problem { border-color: #c0341d; background: light-dark(#ffe9e2, #44211a); }
.solved { border-color: #6c9450; background: light-dark(#e9f3d4, #27391e); }
.hint { border-color: #2a8fb8; background: light-dark(#e4f4fa, #17323d); }
.trial { border-style: dashed; border-color: var(--muted-foreground); background: var(--card); }
.trial h3 { font-size: 1.1rem; }
.words { display: grid; gap: 0.4rem; }
.notice p { margin: 0; }

/*
 * Where there's little room, a hint goes next to the bed that it's about. A trial needs the
 * choices, so it goes just below them.
 */
@media (max-width: 56rem) {
  .hint { order: -2; }
  .blooms, .trial { order: -1; }
  .notice { padding: 0.5rem 0.75rem; }
  .trial { gap: 0.25rem; padding-block: 0.35rem; font-size: 0.9rem; line-height: 1.3; }
  .trial h3 { font-size: 1rem; }
  .trial .words { display: block; }
  .trial .words p { display: inline; margin-inline-end: 0.3em; }
  .blooms { display: flex; align-items: center; gap: 0.75rem; white-space: nowrap; }
}
