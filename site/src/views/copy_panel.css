.copy { background: var(--glass); }
.sheet { fill: var(--paper); }
.grid { stroke: rgb(70 110 170 / 16%); stroke-width: 0.05; }
.blank { fill: #77808f; font: italic 1.5px var(--font-heading); text-anchor: middle; }

.holes { transition: opacity 0.2s; }
.dimmed { opacity: 0.15; }

.log { display: flex; flex-wrap: wrap; gap: 0.375rem; }

.entry {
  gap: 0.35rem;
  min-height: 2rem;
  padding: 0 0.4rem 0 0.3rem;
  border-color: transparent;
  border-radius: 1rem;
  background: var(--glass);
  font-size: 0.8125rem;
}

.entry[aria-pressed="true"] { border-color: var(--gold); }

.entry b {
  display: grid;
  place-items: center;
  width: 1.35rem;
  height: 1.35rem;
  border-radius: 50%;
  background: var(--punch);
  color: white;
  font-size: 0.75rem;
}

.ring { fill: none; stroke: var(--punch); stroke-width: 0.13; }
.stray { stroke-dasharray: 0.3 0.265; }

.fit { display: flex; width: 1rem; }
.fits { color: var(--good); }
.clashes { color: var(--bad); }
.key { margin: 0; color: var(--faint); font-size: 0.8125rem; }
