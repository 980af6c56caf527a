header { display: flex; align-items: center; gap: 0.5rem 1rem; padding: 0.55rem 1.25rem; }
h1 { margin-inline-end: auto; font-size: 1.45rem; }
