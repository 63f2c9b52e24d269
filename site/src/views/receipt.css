.receipt { width: 30rem; }
p, h2 { margin: 0; text-align: center; }
h2 { margin-bottom: 0.75rem; color: var(--brass); font-size: 1.7rem; outline: none; }

.note { margin-top: -0.5rem; font-size: 0.85rem; }

dl { display: block; margin: 0.75rem 0; }
dl div { display: flex; justify-content: space-between; padding: 0.15rem 0; }
dt, dd { margin: 0; color: inherit; font: inherit; }
.total { color: var(--brass); font: 700 1.4rem var(--font-heading); }

footer { display: flex; gap: 0.5rem; }
footer button { flex: 1; }

/* The table is given short rows and no least width, so that the whole receipt fits a phone. */
.receipt :global(table) { min-width: 0 !important; table-layout: auto; }
.receipt :global(:is(td, th)) { height: auto; padding-block: 0.35rem; }
