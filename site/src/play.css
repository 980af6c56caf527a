/* The garden is never less than 240 by 200. In a window too short for that, the page scrolls. */
.page { display: grid; grid-template: auto minmax(200px, 1fr) / minmax(0, 1fr); height: 100dvh; }
main { display: grid; grid-template: minmax(0, 1fr) / minmax(0, 1fr) 24rem; }

aside {
  --choices: 21.5rem;
  display: flex;
  flex-direction: column;
  gap: 1rem;
  padding: 0.25rem 1.25rem 1.25rem;
  overflow-y: auto;
}

/* A message can bring a scrollbar. That goes in the padding, so that the choices don't move. */
aside > :global(.picker) { margin-inline-end: calc(100% - var(--choices)); }

/*
 * Where there's little room, the controls come in this order, and then the tools and the rest. A
 * hint goes next to the bed that it's about. A trial needs the choices, so it goes just below them.
 */
@media (max-width: 56rem) {
  aside > :global(.hint) { order: -4; }
  aside > :global(.status-line) { order: -3; }
  aside > :global(.picker) { order: -2; }
  aside > :global(.trial) { order: -1; }

  aside { scrollbar-width: thin; }
}

.lawn {
  container-type: size;
  overflow: hidden;
  border-start-end-radius: 1.5rem;
  background: url(./grass.svg), radial-gradient(ellipse at 50% 40%, var(--lawn) 45%, var(--lawn-shade));
}

.ground { width: 100cqw; height: 100cqh; }

/* In a tall, narrow window the bed stays in sight, and the controls scroll beneath it. */
@media (max-width: 56rem) and (orientation: portrait) {
  main { grid-template: auto minmax(3.5rem, 1fr) / minmax(0, 1fr); }
  .lawn { height: min(106vw, 54dvh); border-radius: 0; }
  aside { --choices: calc(100vw - 1.5rem); gap: 0.6rem; padding: 0.6rem 0.75rem 1rem; }
}

@media (max-width: 56rem) and (orientation: landscape) {
  main { grid-template-columns: minmax(240px, 1fr) minmax(0, 20rem); }
  aside { --choices: min(18.5rem, 100% + 0.75rem); gap: 0.6rem; padding-inline: 0.75rem; }
}

/*
 * A small window has no room for the controls beside the garden, and too little beneath it. So they
 * follow it down the page. The two need 560px side by side, and 54dvh comes to 200px at 371px.
 */
@media (width < 560px) and (orientation: landscape), (width < 371px) and (height < 371px) {
  .page { display: block; height: auto; }
  main { display: block; }
  .lawn { height: max(200px, 54dvh); border-radius: 0; }
  aside { --choices: 100%; padding: 0.6rem 0.75rem 1rem; overflow-y: visible; }
}
