/* The sortable rows lose their cards, so that they line up as one chart. */
.timeline :global(.sortable) { gap: 0; min-height: 1.7rem; margin: 0; padding: 0; }
.timeline :global(.sortable-row) { gap: 0; min-height: 0; padding: 0; border: 0; background: var(--paper); }
.timeline :global(.sortable-row:hover) { background: var(--desk); }
.timeline :global(.sortable-handle) { width: 1.5rem; min-width: 0; height: 1.6rem; min-height: 0; margin: 0; padding: 0.2rem 0.42rem; opacity: 0.6; }
.ticks, .return { margin-left: 1.5rem; }

.on-route:not(:has(*))::before {
  content: "No stops yet";
  padding-left: 1.5rem;
  border: 1px dashed var(--grid-major);
  border-radius: 0.3rem;
  color: var(--muted-foreground);
  font-size: 0.87rem;
  line-height: 1.5rem;
}

h3 {
  margin: 0.35rem 0 0.1rem;
  color: var(--muted-foreground);
  font: 600 0.72rem var(--font-sans);
  letter-spacing: 0.05em;
  text-transform: uppercase;
}

footer {
  display: flex;
  flex-wrap: wrap;
  align-items: center;
  justify-content: space-between;
  gap: 0.3rem 1rem;
  margin-top: 0.4rem;
  color: var(--muted-foreground);
  font-size: 0.87rem;
}

.lane {
  flex: 1;
  min-width: 0;
  display: grid;
  grid-template-columns: 1.3rem 8rem minmax(0, 1fr) 8rem;
  align-items: center;
  gap: 0 0.5rem;
  min-height: 1.7rem;
  font-size: 0.87rem;
}

.stop {
  display: grid;
  place-items: center;
  height: 1.3rem;
  border-radius: 50%;
  background: var(--route);
  color: var(--paper);
  font-size: 0.72rem;
  font-weight: 700;
  line-height: 1;
}

.stop.open { background: none; border: 2px solid var(--route); scale: 0.75; }
.late .stop { background: var(--late); }
.return .stop { background: none; color: var(--office); font-size: 1rem; }

.named { display: flex; align-items: center; gap: 0.3rem; }
.who { padding-block: 0.2rem; overflow-wrap: anywhere; line-height: 1.15; }
.when { color: var(--muted-foreground); font-size: 0.8rem; font-variant-numeric: tabular-nums; }
.when b { color: var(--foreground); font-weight: 600; }
.late .who, .late .when, .late .when b { color: var(--late); }

.track { position: relative; align-self: stretch; min-height: 1.4rem; }
.track i { position: absolute; top: 50%; translate: 0 -50%; }

.ticks { min-height: 0; color: var(--muted-foreground); font-size: 0.75rem; }
.ticks .track { grid-column: 3; }
.ticks .track span { position: absolute; bottom: 0.1rem; translate: -50% 0; white-space: nowrap; }

.rule { height: 100%; border-left: 1px solid color-mix(in srgb, var(--foreground) 10%, transparent); }
.permitted { height: 1.25rem; min-width: 2px; border-radius: 3px; background: var(--permitted); }
.drive { border-top: 2px solid var(--route); }
.wait { border-top: 3px dotted var(--office); }
.visit { height: 0.65rem; border-radius: 2px; background: var(--route); }
.late .visit { background: var(--late); }

.overdue {
  height: 1.25rem;
  background: repeating-linear-gradient(135deg, var(--late) 0 1px, transparent 1px 5px);
  opacity: 0.55;
}

.arrival { width: 0.6rem; height: 0.6rem; border: 2px solid var(--route); border-radius: 50%; background: var(--paper); }
.track .arrival { translate: -50% -50%; }
.late .arrival, .late .drive { border-color: var(--late); }

.legend i:not(.arrival) { width: 1rem; max-height: 0.8rem; }

@media (prefers-reduced-motion: no-preference) {
  .track i, .ticks .track span { transition: left 0.25s, right 0.25s; }
}

/* On a phone, each bar goes under its name so that it has the whole width. */
@media (max-width: 40rem) {
  .lane { grid-template-columns: 1.3rem minmax(0, 1fr) auto; padding-top: 0.3rem; }
  .lane .track { grid-area: 2 / 1 / 3 / -1; }
  .ticks .when { display: none; }
}
