/* It's tall enough for a hint, so that the room doesn't shift under the pointer when one appears. */
.coach {
  grid-area: coach;
  align-content: center;
  min-height: 4.5rem;
  padding: 0.3rem 1rem;
  border-top: var(--rule);
}

p { margin: 0; font: 1.1rem/1.35 var(--font-heading); text-align: center; text-wrap: balance; }
.notice { color: var(--brass); }

ol {
  --face-size: 1.1rem;
  display: flex;
  gap: 0.25rem;
  justify-content: safe center;
  margin: 0.25rem 0 0;
  padding: 0 1.5rem 0 0;
  mask: linear-gradient(to left, transparent, black 1.5rem);
  overflow-x: auto;
  scrollbar-width: thin;
}

li {
  display: flex;
  flex: none;
  gap: 0.25rem;
  align-items: center;
  margin: 0;
  padding: 0.15rem 0.4rem;
  border: var(--rule);
  border-radius: 0.4rem;
  font-size: 0.8rem;
}

li:first-child { border-color: var(--ice); background: #a8e0ff22; }
