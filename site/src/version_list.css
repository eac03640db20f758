.versions {
  display: grid;
  grid-template-columns: repeat(auto-fill, minmax(5.6rem, 1fr));
  gap: 0.3rem;
  margin: 0.3rem 0 0;
  padding: 0;
  list-style: none;
}

li { margin: 0; }

button {
  display: grid;
  width: 100%;
  padding: 0.25rem 0.4rem;
  border: 1px solid var(--grid-major);
  border-radius: 0.4rem;
  text-align: start;
  white-space: nowrap;
}

button:hover { border-color: var(--route); }
button[aria-pressed="true"] { border-color: var(--route); background: var(--route); color: var(--paper); }
button small { font-size: 0.72rem; opacity: 0.8; color: inherit; }
b { display: flex; align-items: center; justify-content: space-between; font-size: 0.93rem; }
.best { display: flex; color: var(--office); font-size: 0.75rem; }
.best :global(svg) { fill: currentColor; }
[aria-pressed="true"] .best { color: inherit; }
