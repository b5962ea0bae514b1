.rules { width: 46rem; max-width: 94vw; background: var(--paper); color: var(--ink); }

header { display: flex; align-items: center; justify-content: space-between; }
h2 { margin: 0; color: var(--primary); font: 700 1.5rem var(--font-heading); }
h3 { margin: 0 0 0.4em; color: var(--primary); font: 700 1.2rem var(--font-heading); }
p, .text svg { margin: 0 0 0.9em; }

.text { display: grid; grid-template-columns: 1fr 13rem; gap: 2.2rem; }

@media (max-width: 640px) {
  .text { grid-template-columns: 1fr; gap: 0; }
}
