.banner {
  grid-area: stage;
  z-index: 1;
  display: flex;
  align-items: start;
  justify-content: space-between;
  border: 3px solid var(--brass);
  pointer-events: none;
}

h2 {
  margin: 0;
  padding: 0.4rem 0.9rem 0.5rem 0.7rem;
  border-end-end-radius: 0.6rem;
  background: var(--brass);
  color: var(--night);
  font: 1rem/1.1 var(--font-heading);
  outline: none;
}

strong { display: block; font-size: 1.5em; }
button { margin: 0.5rem; pointer-events: auto; }

@media (width < 52rem), (height < 32rem) {
  h2 { padding: 0.1rem 0.5rem 0.25rem 0.3rem; font-size: 0.8rem; }
  button { width: 6.5rem; height: auto; margin: 0.2rem; padding: 0.2rem 0.3rem; gap: 0.2rem; font-size: 0.75rem; line-height: 1.1; white-space: normal; }
}
