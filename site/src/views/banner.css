.banner {
  grid-area: stage;
  z-index: 1;
  display: flex;
  align-items: start;
  justify-content: space-between;
  border: 3px solid var(--brass);
  pointer-events: none;
}

h2 {
  margin: 0;
  padding: 0.4rem 0.9rem 0.5rem 0.7rem;
  border-end-end-radius: 0.6rem;
  background: var(--brass);
  color: var(--night);
  font: 1rem/1.1 var(--font-heading);
  outline: none;
}

strong { display: block; font-size: 1.5em; }
button { margin: 0.5rem; pointer-events: auto; }
