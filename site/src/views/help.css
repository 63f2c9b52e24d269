.help { width: 46rem; }
h2 { outline: none; }
.parts { display: flex; flex-wrap: wrap; gap: 0 2rem; align-items: start; }
.parts > div { flex: 2 1 20rem; }
.parts > :global(dl) { flex: 1 1 13rem; }
p { margin: 0 0 0.75rem; }
strong { color: var(--brass); }
