section { display: flex; align-items: center; gap: 0.3rem 0.6rem; padding-block: 0.5rem; }
section.panel header { display: grid; flex: none; gap: 0; }
header small { font-size: 0.75rem; }

.versions {
  display: flex;
  flex-wrap: wrap;
  gap: 0.2rem;
  margin: 0;
  padding: 0;
  list-style: none;
}

li { margin: 0; }

button {
  display: grid;
  gap: 0;
  padding: 0.25rem 0.2rem;
  border: 1px solid var(--grid-major);
  border-radius: 0.4rem;
  text-align: center;
  white-space: nowrap;
}

button:hover { border-color: var(--route); }
button[aria-pressed="true"] { border-color: var(--route); background: var(--route); color: var(--paper); }
button small { font-size: 0.7rem; opacity: 0.8; color: inherit; }
b { display: flex; align-items: center; justify-content: center; gap: 0.15rem; font-size: 0.87rem; }
.best { display: flex; color: var(--office); font-size: 0.75rem; }
.best :global(svg) { fill: currentColor; }
[aria-pressed="true"] .best { color: inherit; }

@media (max-width: 40rem) {
  section { flex-direction: column; align-items: stretch; }
}
