.picker { display: grid; gap: 0.7rem; }
h2 { font-size: 1.3rem; }
h3 { grid-column: 1 / -1; font-size: 1rem; }
small { color: var(--muted-foreground); font: 400 0.85rem var(--font-sans); letter-spacing: 0; }

.gene { display: grid; grid-template-columns: repeat(5, 1fr); gap: 0.25rem; }

.choice {
  display: grid;
  place-items: center;
  min-height: 2.9rem;
  padding: 0.2rem;
  border: 2px solid transparent;
  border-radius: var(--radius);
  background: var(--well);
}

.choice.half { background: none; border-color: var(--well); }
.choice:hover:enabled { border-color: var(--tag-edge); }

.choice[aria-pressed="true"], .choice[aria-pressed="true"]:hover {
  border-color: var(--chosen-edge);
  background: var(--chosen);
}

.choice:disabled { opacity: 0.25; }

kbd {
  padding: 0;
  border: 0;
  background: none;
  box-shadow: none;
  color: var(--muted-foreground);
  font: 0.7rem/1.2 var(--font-sans);
}

@media (hover: none) {
  kbd { display: none; }
}

@media (max-width: 56rem) {
  .picker { gap: 0.35rem; }
  h2 { font-size: 1.1rem; }
  h3 { font-size: 0.9rem; }

  /* This makes room for the trial's card. */
  .in-trial h3 { display: none; }
}
