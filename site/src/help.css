.primer { display: grid; gap: 0.5rem; margin: 0; padding: 0; list-style: none; }

.primer li {
  display: grid;
  grid-template-columns: 4.2rem 1fr;
  align-items: center;
  gap: 0.5rem;
  margin: 0;
}

.primer li > :global(svg) { justify-self: center; }

.help { width: min(38rem, 94vw); max-width: none; background: var(--paper); }
.help h2 { margin-bottom: 0.9rem; font-size: 1.6rem; outline: none; }
.help h3 { margin: 1.4rem 0 0.3rem; font-size: 1.15rem; }

.primer + p { margin-top: 1rem; }

.looks { display: grid; grid-template-columns: repeat(3, 1fr); gap: 0.5rem; }

figure {
  display: flex;
  flex-wrap: wrap;
  align-items: center;
  justify-content: center;
  gap: 0.4rem;
  margin: 0;
  padding: 0.5rem;
  border-radius: var(--radius);
  background: var(--soil);
}

figcaption { display: grid; gap: 0.3rem; color: #f7e9c2; }

figcaption span {
  display: grid;
  grid-template-columns: 2.8rem auto;
  align-items: center;
  gap: 0.35rem;
}

.bench {
  display: grid;
  grid-template-columns: 1fr 1fr;
  gap: 0.6rem 1rem;
  padding: 0.75rem;
  border-radius: var(--radius);
  background: var(--well);
}

.parent { display: grid; grid-template-columns: repeat(3, 1fr); gap: 0.15rem; text-align: center; }
.parent small { grid-column: 1 / -1; }

.parent button {
  display: grid;
  place-items: center;
  min-height: 2.6rem;
  padding: 0.15rem;
  border: 2px solid transparent;
  border-radius: var(--radius);
}

.parent button[aria-pressed="true"] { border-color: var(--chosen-edge); background: var(--chosen); }

.offspring {
  display: flex;
  flex-wrap: wrap;
  grid-column: 1 / -1;
  align-items: center;
  justify-content: center;
  gap: 0.4rem;
}

@media (max-width: 36rem) {
  .looks { grid-template-columns: 1fr; }
  figure { gap: 1.5rem; padding-block: 0.25rem; }
}
