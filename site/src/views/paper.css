path { fill-rule: evenodd; }
.shadow { fill: rgb(5 20 40 / 22%); }

.facet {
  --face: var(--paper);
  fill: color-mix(in srgb, var(--face), #27456e var(--shade));
  stroke: rgb(40 70 110 / 35%);
  stroke-width: 0.04;
  stroke-linejoin: round;
}

.back { --face: #c4def5; }
