.help { width: min(46rem, 100vw - 2rem); max-width: none; }
h2 { font: 600 1.6rem var(--font-heading); outline: none; }

.halves { display: grid; grid-template-columns: 15rem 1fr; gap: 1rem 1.5rem; }

figure { margin: 0 0 0.75rem; border-radius: 12px; }
figcaption { margin-top: 0.4rem; color: var(--faint); font-size: 0.875rem; text-align: center; }

ol { display: grid; align-content: start; gap: 0.8rem; margin: 0; padding-left: 1.25rem; font-size: 0.95rem; }
li { margin: 0; }
b { color: var(--gold); }

@media (max-width: 40rem) {
  .halves { grid-template-columns: 1fr; }
  figure { max-width: 12rem; margin: 0 auto; }
  .halves :global(dl) { display: none; }
}
