/* The alarm shares the count's line, so that nothing below it moves. */
.status-line { display: grid; align-items: baseline; }
.blooms, .alarm { grid-area: 1 / 1; }
.blooms span { justify-self: start; }
.alarm { justify-self: end; color: light-dark(#b02a14, #ff9c85); line-height: 1; }

/*
 * It stays in sight as the controls scroll, and they stop short of it. The words of "Show me" tell
 * of the broken rule themselves, and need the room.
 */
.status-line.broken:not(:has(~ .trial .words)) {
  position: sticky;
  top: 0;
  z-index: 1;
  background: var(--paper);
  box-shadow: 0 -0.6rem var(--paper), 1rem 0 var(--paper), 1rem -0.6rem var(--paper);

  ~ :global(*), ~ :global(* *) { scroll-margin-top: 2.25rem; }
}

.tools { display: flex; flex-wrap: wrap; gap: 0.25rem; }
.tools > :not(.icon) { flex: 1 0 auto; padding-inline: 0.4rem; }

#what-if[aria-pressed="true"] {
  background: var(--chosen);
  box-shadow: inset 0 0 0 2px var(--chosen-edge);
}

.counts {
  container-type: inline-size;
  display: grid;
  gap: 0.3rem;
  margin: 0;
  padding: 0;
  list-style: none;
}

.counts:empty { display: none; }

/* A row has room for its button, so that the rows below stay put when that comes or goes. */
.counts li {
  display: grid;
  grid-template-columns: auto minmax(0, 1fr) 6.25rem;
  align-items: center;
  gap: 0.3rem;
  min-height: 44px;
  margin: 0;
}

.counts div { display: grid; line-height: 1.25; }
.counts small { color: var(--muted-foreground); font-size: 0.9rem; }
.counts button { min-height: 44px; padding: 0 0.25rem; line-height: 1.2; white-space: normal; }

@container (max-width: 21rem) {
  .counts li { grid-template-columns: auto minmax(0, 1fr) 4rem; }
}

.notice {
  display: grid;
  gap: 0.6rem;
  padding: 0.8rem 1rem;
  border: 1px solid;
  border-radius: var(--radius);
}

.notice h2 { font-size: 1.3rem; }
.problem { border-color: #c0341d; background: light-dark(#ffe9e2, #44211a); }
.solved { border-color: #6c9450; background: light-dark(#e9f3d4, #27391e); }
.hint { border-color: #2a8fb8; background: light-dark(#e4f4fa, #17323d); }
.trial { border-style: dashed; border-color: var(--muted-foreground); background: var(--card); }
.trial h3 { font-size: 1.1rem; }
.words { position: relative; display: grid; gap: 0.4rem; }
.first-line { position: absolute; top: 0; width: 1px; height: 1lh; scroll-margin-top: 0.6rem; }
.trial .first-line { scroll-margin-top: 2rem; }
.notice p { margin: 0; }

.reminder {
  margin-top: auto;
  padding-top: 1rem;
  border-top: 1px solid var(--border);
  color: var(--muted-foreground);
}

@media (max-width: 56rem) {
  .notice { padding: 0.5rem 0.75rem; }
  .trial { gap: 0.25rem; padding-block: 0.35rem; font-size: 0.9rem; line-height: 1.3; }
  .trial h3 { font-size: 1rem; }
  .trial .words { display: block; }
  .trial .words p { display: inline; margin-inline-end: 0.3em; }
  .status-line, .blooms { display: flex; align-items: center; gap: 0.75rem; white-space: nowrap; }
  .blooms { flex: 1; min-width: 0; }
  .blooms progress { min-width: 0; }
}
