.trials { display: flex; flex: 1 1 18rem; align-items: center; gap: 1rem; min-width: 0; }

.chart { position: relative; flex: 1; height: 3.3rem; border-bottom: 1px solid var(--grid-major); }
.chart:has(:focus-visible) { outline: 2px solid var(--ring); outline-offset: 3px; }
.chart p { position: absolute; inset: 0 0 0 3%; align-content: center; margin: 0; color: var(--muted-foreground); font-size: 0.87rem; }

svg { display: block; width: 100%; height: 100%; overflow: visible; scale: 1 -1; }
path { fill: currentColor; }
path.rejected { opacity: 0.45; }
.kept { color: var(--kept); }
.rejected { color: var(--late); }
.standing { fill: none; stroke: var(--route); stroke-width: 1.5; vector-effect: non-scaling-stroke; }
.cursor { fill: var(--grid); stroke: var(--route); stroke-width: 1.5; vector-effect: non-scaling-stroke; }

input { position: absolute; inset: 0 auto 0 0; height: 100%; min-width: 0; margin: 0; opacity: 0; cursor: ew-resize; }

.tally { display: grid; min-width: 5.4rem; margin: 0; font-size: 0.8rem; font-variant-numeric: tabular-nums; line-height: 1.3; }
