.panel { display: flex; flex-direction: column; gap: 0.75rem; min-width: 0; outline: none; }
.panel h2 { font: 600 1.35rem/1.3 var(--font-heading); letter-spacing: 0; }
.panel hgroup p { margin: 0; color: var(--faint); font-size: 0.875rem; }

.board {
  position: relative;
  aspect-ratio: 1;
  border-radius: 12px;
  user-select: none;
  -webkit-user-select: none;
}

svg { display: block; width: 100%; height: auto; overflow: visible; }
text { text-anchor: middle; dominant-baseline: central; }

.rulers { fill: var(--ruler, var(--faint)); font-size: 0.75px; font-weight: 600; }

.hole { transition: opacity 0.2s; }
.hole > g { animation: pop 0.35s var(--delay, 0s) backwards; }
.hole circle { fill: var(--punch); stroke: rgb(0 0 0 / 35%); stroke-width: 0.08; }
.hole text { fill: white; font-size: 0.82px; font-weight: 700; }

/* The inset is the margin's share of the board's width. */
.spots {
  position: absolute;
  inset: calc(100% * 1.5 / 27);
  display: grid;
  grid-template: repeat(12, 1fr) / repeat(12, 1fr);
}

.spots button {
  position: relative;
  min-width: 0;
  min-height: 0;
  padding: 0;
  border-radius: 0;
  background: none;
  outline: none;
  cursor: crosshair;
}

.spots button::before,
.spots button::after { position: absolute; display: none; pointer-events: none; }

.spots button::before {
  content: "";
  inset: 6%;
  border: 2px solid var(--deep);
  border-radius: 50%;
  box-shadow: 0 0 0 2px white;
}

.spots button::after {
  content: attr(data-name);
  z-index: 1;
  bottom: 108%;
  left: 50%;
  translate: -50%;
  padding: 0 0.35rem;
  border-radius: 4px;
  background: var(--deep);
  color: white;
  font-size: 0.75rem;
}

.spots button:focus-visible::before,
.spots button:focus-visible::after { display: block; }

@media (hover: hover) {
  .spots button:hover::before,
  .spots button:hover::after { display: block; }
}

/* In narrow columns some captions take two lines, and the boards still have to line up. */
@media (min-width: 37rem) and (max-width: 76rem) {
  .panel hgroup p { min-height: 2lh; }
}
