.request { background: var(--glass); }
.blueprint { fill: #2b5797; }
.grid { stroke: rgb(255 255 255 / 16%); stroke-width: 0.05; }
.wanted { fill: white; }
