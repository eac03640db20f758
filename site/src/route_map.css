.map { display: block; width: 100%; cursor: crosshair; user-select: none; }
.plus { stroke: var(--office); stroke-width: 3; stroke-linecap: round; }

.handle { fill: transparent; stroke-width: 3; outline: none; cursor: grab; }
.handle:hover, .handle:focus-visible { stroke: var(--office); }
.dragging, .dragging .handle { cursor: grabbing; }
