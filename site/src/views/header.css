header { display: flex; flex-wrap: wrap; align-items: center; gap: 0.5rem 1.5rem; }

h1 { margin: 0 auto 0 0; font-size: clamp(1.5rem, 2.6vw, 2rem); letter-spacing: 0; }
h1 em { color: var(--gold); font-weight: 400; }

.level { display: grid; line-height: 1.2; text-align: center; }
.level small { color: var(--faint); font-size: 0.75rem; font-weight: 400; }

@media (max-width: 56rem) {
  nav { flex: 1; }
}

nav { display: flex; align-items: center; gap: 0.125rem; }
.serial { min-width: 3.25rem; font: 1.1rem var(--font-heading); text-align: center; white-space: nowrap; }

@media (max-width: 37rem) {
  header > * { width: 100%; }
  .levels { justify-content: space-between; }
}
