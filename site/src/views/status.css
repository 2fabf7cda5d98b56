.status-bar {
  display: flex;
  align-items: center;
  justify-content: space-between;
  gap: 1rem;
  min-height: 3.25rem;
  padding: 0.4rem 1rem;
  border-radius: 12px;
  background: #243754;
}

p { margin: 0; font: 1.15rem/1.25 var(--font-heading); }
p[data-tone="good"] { color: var(--good); }
p[data-tone="bad"] { color: var(--bad); }

.score { display: flex; align-items: center; gap: 0.75rem; white-space: nowrap; }
.cost { color: var(--faint); }
.cost b { color: white; font-size: 1.25rem; }

.stars { display: inline-flex; gap: 0.1em; color: #66789a; }
.stars span { display: flex; }
.earned { color: var(--gold); }
.earned :global(svg) { fill: currentColor; }
