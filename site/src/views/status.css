.status-bar {
  display: flex;
  align-items: center;
  justify-content: space-between;
  gap: 1rem;
  /* The bar has room for its longest message, so that the boards never shift under a finger. */
  min-height: 3.25rem;
  padding: 0.15rem 1rem;
  border-radius: 12px;
  background: #243754;
}

p { margin: 0; font: 1.15rem/1.25 var(--font-heading); }
p[data-tone="good"] { color: var(--good); }
p[data-tone="bad"] { color: var(--bad); }

.score { display: flex; align-items: center; gap: 0.75rem; white-space: nowrap; }
.cost { color: var(--faint); }
.cost b { margin-right: 0.35rem; color: white; font-size: 1.05rem; }

.stars { display: inline-flex; gap: 0.1em; color: #66789a; }
.stars span { display: flex; }
.earned { color: var(--gold); }
.earned :global(svg) { fill: currentColor; }

/* Where the boards don't fit side by side, the news stays in sight above them. */
@media (max-width: 56rem) {
  .status-bar {
    position: sticky;
    top: 0.25rem;
    z-index: 2;
    gap: 0.5rem;
    min-height: 4rem;
    padding-inline: 0.75rem;
    box-shadow: 0 4px 14px rgb(0 0 0 / 45%);
  }

  p { font-size: 0.95rem; line-height: 1.2; }
  .score { flex-direction: column; align-items: end; gap: 0.15rem; }
  .cost, .cost b { font-size: 0.8125rem; }
}

/* On a phone the message needs the bar's whole width, for up to three lines above the score. */
@media (max-width: 30rem) {
  .status-bar { flex-direction: column; align-items: stretch; gap: 0; padding-block: 0.15rem 0.4rem; }
  p { min-height: 3.6em; align-content: center; }
  .score { flex-direction: row; align-items: center; justify-content: space-between; }
}
