.page { display: grid; grid-template: auto minmax(0, 1fr) / minmax(0, 1fr); height: 100dvh; }
main { display: grid; grid-template: minmax(0, 1fr) / minmax(0, 1fr) 24rem; }
aside { display: flex; flex-direction: column; gap: 1rem; padding: 0.25rem 1.25rem 1.25rem; overflow-y: auto; }

.lawn {
  padding: 0.75rem;
  border-start-end-radius: 1.5rem;
  background: radial-gradient(ellipse at 50% 40%, var(--lawn) 45%, var(--lawn-shade));
}

.tools { display: flex; gap: 0.25rem; }
.tools > :first-child { flex: 1; }
.reminder { margin-top: auto; padding-top: 1rem; border-top: 1px solid var(--border); color: var(--muted-foreground); }
