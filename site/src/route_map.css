/* It only has the focus to keep that from the markers. */
.panel { outline: none; }

/* With many restaurants the timeline is the taller, and the map stays in view beside it. */
.beside { position: sticky; top: 5rem; }

.map { display: block; width: 100%; cursor: crosshair; user-select: none; }
.plus { stroke: var(--office); stroke-width: 3; stroke-linecap: round; }

.handle { fill: transparent; stroke-width: 3; outline: none; cursor: grab; }
.handle:hover, .handle:focus { stroke: var(--office); }
.dragging, .dragging .handle { cursor: grabbing; }

/* These show that a marker has the keys, which a ring can't, since pointing at it gives one too. */
.arrows { visibility: hidden; fill: var(--office); stroke: var(--paper); pointer-events: none; }
.handle:focus + .arrows { visibility: visible; }

/* It's wide enough to show round the finger that covers the marker. */
.picked-up { fill: var(--office); fill-opacity: 0.25; stroke: var(--office); stroke-width: 3; }

.legend { justify-content: center; margin-top: 0.6rem; }
.legend i { width: 1.3rem; }
.same { border-top: 2px solid var(--route); }
.new { border-top: 3px solid var(--kept); }
.new.failed { border-color: var(--late); }
.old { border-top: 2px dotted var(--muted-foreground); }
.legend .due { width: 0.8rem; height: 0.8rem; border: 2px solid var(--due); border-radius: 2px; }
