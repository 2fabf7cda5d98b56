p {
  position: fixed;
  inset: auto 1rem 1rem;
  z-index: 3;
  width: fit-content;
  margin: 0 auto;
  padding: 0.75rem 1rem;
  border-radius: 12px;
  background: var(--paper);
  box-shadow: 0 4px 14px rgb(0 0 0 / 45%);
  color: var(--ink);
  font-size: 0.875rem;
}

span { margin-right: 0.5rem; }
button { color: inherit; text-decoration: underline; }
button:focus-visible { outline: 2px solid var(--ink); }
