@import "stet/look";

@palette { color: #1f4e6b; gray: warm }

:root {
  --font-size: 15px;
  --font-heading: "Iowan Old Style", "Palatino Linotype", Georgia, serif;

  --desk: light-dark(#f3efe6, #16181a);
  --paper: light-dark(#fffdf8, #202326);
  --grid: light-dark(#ebe7dc, #2b2f33);
  --grid-major: light-dark(#d6d0c0, #3d4348);
  --route: light-dark(#1f4e6b, #93c5e4);
  --office: light-dark(#c07a12, #f0b552);
  --permitted: light-dark(#cde8cf, #2b4d37);
  --kept: light-dark(#1a7a43, #62cf8d);
  --due: light-dark(#7a2f9e, #d9a8f5);
  --late: light-dark(#c5372c, #ff8a7d);
}

@media screen {
  html { scroll-padding-top: 8rem; }
  html, body { background: var(--desk); }
}

.app { max-width: 96rem; margin-inline: auto; padding: 0 1.25rem 3rem; }
.app main { display: grid; grid-template-columns: minmax(0, 1fr); gap: 0.6rem; }
.app > footer { margin-top: 1rem; color: var(--muted-foreground); font-size: 0.87rem; }

.masthead { display: flex; flex-wrap: wrap; align-items: center; gap: 0.5rem; padding-block: 0.7rem; }
.masthead h1 { margin: 0 auto 0 0; font-size: 1.45rem; }
.tools { display: flex; flex-wrap: wrap; gap: 0.25rem; }

.panel {
  --background: var(--paper);
  min-width: 0;
  padding: 0.7rem 1rem;
  border: 1px solid var(--grid-major);
  border-radius: 0.6rem;
  background: var(--paper);
}

.panel header { display: flex; flex-wrap: wrap; align-items: center; gap: 0.25rem 0.75rem; min-height: 1.9rem; }
.panel header h2 { margin: 0 auto 0 0; font-size: 1.05rem; }
.panel header small { color: var(--muted-foreground); }

.boards { display: grid; grid-template-columns: minmax(0, 44fr) minmax(0, 56fr); gap: 0.6rem; }

/* A marker's name would otherwise stop her from pointing at the markers under it. */
.app:has(.map:hover) .floating-panel:has([role="tooltip"]) { pointer-events: none; }

.legend { display: flex; flex-wrap: wrap; gap: 0 0.8rem; color: var(--muted-foreground); font-size: 0.78rem; }
.legend span { display: flex; align-items: center; gap: 0.3rem; }

.fields { display: grid; grid-auto-columns: minmax(0, 1fr); grid-auto-flow: column; align-items: end; gap: 0.75rem; }
.period { display: flex; align-items: center; gap: 0.5rem; }
.fields input, .period input { width: 100%; min-width: 0; }
td.wrap, .day-sheet li, [role="tooltip"] { overflow-wrap: anywhere; }
.row-actions { display: inline-flex; }
.row-actions button { margin: 0; }
footer .apart { margin-right: auto; }

@media (max-width: 60rem) {
  .app { padding-inline: 0.6rem; }
  .panel { padding-inline: 0.6rem; }
  .boards { grid-template-columns: minmax(0, 1fr); }
}

@media (max-width: 26rem) {
  .period { gap: 0.3rem; }
  .period input { padding-inline: 0.4rem; }
  .period input::-webkit-calendar-picker-indicator { display: none; }
}

@media print {
  :root { --paper: white; --background: white; color-scheme: light; }
  .app { display: none; }
}
