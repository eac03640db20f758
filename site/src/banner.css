.banner {
  --accent-color: var(--route);
  display: flex;
  align-items: center;
  gap: 0.5rem 2rem;
  background: color-mix(in srgb, var(--accent-color) 6%, var(--paper));
  border-color: color-mix(in srgb, var(--accent-color) 35%, var(--paper));
}

.tone-kept { --accent-color: var(--kept); }
.tone-rejected { --accent-color: var(--late); }

/* The text has room for its longest usual case, so that the page stays still as the search plays. */
.story { flex: 1; min-width: 0; min-height: 4.4rem; overflow-wrap: anywhere; }
h2 { margin: 0 0 0.2rem; font-size: 1.1rem; text-wrap: wrap; }
p { margin: 0; line-height: 1.35; }

.verdict {
  display: inline-block;
  min-width: 5rem;
  margin-right: 0.3rem;
  padding: 0.15rem 0.5rem;
  border-radius: 1rem;
  background: var(--accent-color);
  color: var(--paper);
  font: 700 0.78rem var(--font-sans);
  letter-spacing: 0.02em;
  text-align: center;
  vertical-align: 0.12em;
}

.figures { display: flex; margin: 0; }
.figures div { min-width: 6.2rem; padding-left: 0.8rem; border-left: 1px solid var(--grid-major); }
dt { color: var(--muted-foreground); font-size: 0.8rem; }
dd { margin: 0; font-size: 1.45rem; font-weight: 650; font-variant-numeric: tabular-nums; white-space: nowrap; }
dd small { color: var(--muted-foreground); font-size: 0.8rem; font-weight: 400; }

@media (max-width: 66rem) {
  .banner { flex-direction: column; align-items: stretch; }
  .figures div { flex: 1; min-width: 0; padding-left: 0.5rem; }
  dd { font-size: 1.1rem; }
}

@media (max-width: 40rem) {
  .story { min-height: 8.4rem; }
  .figures { display: grid; grid-template-columns: repeat(3, 1fr); row-gap: 0.3rem; }
}
