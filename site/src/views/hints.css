/* In the narrowest column the bulb gives way, so that "Free hint" never widens the button. */
.hint { min-width: 0; gap: 0.25rem; padding-inline: 0.25rem; white-space: nowrap; }
.hint :global(svg) { flex-shrink: 1; min-width: 0; }

.hints { display: grid; gap: 0.375rem; margin: 0; padding: 0; list-style: none; font-size: 0.875rem; }

.hints li {
  display: flex;
  align-items: center;
  gap: 0.5rem;
  margin: 0;
  padding: 0.375rem 0.375rem 0.375rem 0.75rem;
  border-radius: var(--radius);
  background: var(--glass);
}

.hints button { flex: none; margin-inline-start: auto; }
.followed { color: var(--faint); text-decoration: line-through; }

.mark { fill: rgb(240 160 32 / 30%); stroke: #c25e00; stroke-width: 0.2; }
