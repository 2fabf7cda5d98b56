.envelope {
  --ruler: #5a3d1c;
  background: linear-gradient(160deg, #d6ad76, #c79a5e);
  box-shadow: 0 14px 30px rgb(0 0 0 / 40%);
}

.lower-flap { fill: rgb(255 240 210 / 16%); stroke: rgb(90 55 15 / 18%); stroke-width: 0.06; }
.flap-shadow { fill: rgb(80 45 10 / 20%); }
.flap { fill: #e2bf8c; }

.seal circle { fill: #a83236; }
.seal .stamp { fill: #b93f41; stroke: #8c2429; stroke-width: 0.14; }
.seal path { stroke: #d3696a; stroke-width: 0.14; stroke-linecap: round; }

.dots { stroke: rgb(60 30 5 / 50%); stroke-width: 0.26; stroke-linecap: round; }

.punched { transition: opacity 0.2s; }
.dimmed { opacity: 0.3; }
.rim { fill: var(--paper); }

.burst {
  fill: none;
  stroke: white;
  stroke-width: 0.15;
  opacity: 0;
  transform-box: fill-box;
  transform-origin: center;
  animation: burst 0.5s ease-out;
}

@keyframes burst {
  from { opacity: 1; }
  to { scale: 3; }
}

.refusal path { fill: #ffe9a8; stroke: #5a3d1c; stroke-width: 0.14; animation: pop 0.35s; }

.legend {
  display: flex;
  flex-wrap: wrap;
  gap: 0.25rem 1rem;
  margin: 0;
  padding: 0;
  list-style: none;
  color: var(--faint);
  font-size: 0.8125rem;
}

.legend li { display: flex; align-items: center; gap: 0.4rem; margin: 0; }
.legend span { width: 0.85rem; height: 0.85rem; border: 2px solid var(--paper); border-radius: 50%; }
.legend .hit { background: conic-gradient(#d93a4a 33%, #1f6fd6 0 67%, #14875a 0); }
.legend .miss { background: #5f6673; }
.legend .crease { border: 0; border-radius: 0; background: #ffe9a8; rotate: 45deg; scale: 0.8; }

.give-up { align-self: start; color: var(--faint); font-size: 0.8125rem; text-decoration: underline; }
