.reminder { margin: auto 0 0; color: var(--muted-foreground); font-size: 0.85rem; }

.pad { --face-size: 1.4rem; display: grid; grid-template-columns: 1fr 1fr; gap: 0.4rem; }
.pad button { min-height: 2.75rem; }
.key { margin-inline-start: auto; }
.key :global(kbd kbd) { border: 1px solid #ffffff40; background: var(--night); }

/* These keep to the foot of the window, so that nothing above can push them from under a finger. */
.dock {
  position: sticky;
  bottom: 0;
  display: flex;
  flex-direction: column;
  gap: inherit;
  padding-bottom: var(--foot);
  background: var(--night);
}

.tools { display: flex; gap: 0.4rem; }
.tools button { flex: auto; padding-inline: 0.4rem; }

/* Hint has room for any price, and its width never depends on what it says. */
.tools .hint { flex-basis: 11rem; min-width: 0; }

.onward { display: flex; gap: 0.4rem; }
.onward .primary { flex: 1; }

/* Look back takes the main button's height, so that it doesn't lift the row above as it appears. */
.onward button:not(.primary) { min-height: 0; }

button { touch-action: manipulation; }
.primary { min-height: 2.9rem; font-size: 1rem; font-weight: 700; }
