.day-sheet { padding-inline: 0.8rem; font-size: 10pt; }

h1 { margin: 0; font-size: 18pt; }
h2 { margin: 1em 0 0.3em; font-size: 12pt; break-after: avoid; }
p, ul { margin-block: 0.4em; }
.due-summary { font-weight: 700; }
svg { display: block; width: 12cm; margin: 0.4cm auto 0; break-inside: avoid; }

.day-sheet :global(td), .day-sheet :global(th) { height: auto; padding-block: 0.25em; font-size: 10pt; }

@media screen {
  .day-sheet { display: none; }
}
