.crease { stroke: #f0a020; stroke-width: 0.2; stroke-dasharray: 0.6 0.45; stroke-linecap: round; }

.draggable { cursor: grab; touch-action: none; }
.draggable:active { cursor: grabbing; }
