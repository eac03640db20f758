text { text-anchor: middle; dominant-baseline: central; }

.grid line { stroke: var(--grid); }
.grid line.major { stroke: var(--grid-major); }
.grid text { fill: var(--muted-foreground); font-size: 12px; }

.leg { color: var(--route); }
.leg line { stroke: currentColor; stroke-width: 2.5; stroke-linecap: round; }
.leg path { fill: currentColor; }
.leg.added { color: var(--kept); }
.leg.added.rejected { color: var(--late); }
.leg.added line { stroke-width: 4; }
.leg.dropped line { stroke: var(--muted-foreground); stroke-width: 2; stroke-dasharray: 2 7; }

.name {
  fill: var(--foreground);
  font-size: 14px;
  paint-order: stroke;
  stroke: var(--paper);
  stroke-width: 5;
  stroke-linejoin: round;
}

.office path { fill: var(--office); stroke: var(--paper); stroke-width: 2; }
.name.of-office { font-weight: 700; }

.marker circle { fill: var(--route); stroke: var(--paper); stroke-width: 2; }
.marker text { fill: var(--paper); font-size: 13px; font-weight: 700; }
.marker.unplaced circle { fill: var(--paper); stroke: var(--route); }
.marker.late circle { fill: var(--late); }
.marker .due { fill: none; stroke: var(--due); stroke-width: 3; }
.marker .halo { opacity: 0.25; stroke: none; }

@media (prefers-reduced-motion: no-preference) {
  .leg.added line { stroke-dasharray: 760; animation: draw 0.5s ease-in; }
}

/* The longest drive, from corner to corner, is 720 units. */
@keyframes draw { from { stroke-dashoffset: 760; } }
