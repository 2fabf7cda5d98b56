.crease { stroke: #f0a020; stroke-width: 0.2; stroke-dasharray: 0.6 0.45; stroke-linecap: round; }

.draggable { cursor: grab; touch-action: none; }
.draggable:active { cursor: grabbing; }

.tracing { transition: opacity 0.2s; }
.dimmed { opacity: 0.12; }
.target { fill: rgb(255 255 255 / 70%); stroke: var(--punch); stroke-width: 0.2; }
.cross { stroke: #8f9bad; stroke-width: 0.22; stroke-linecap: round; }
.dot { fill: var(--punch); stroke: white; stroke-width: 0.08; }
