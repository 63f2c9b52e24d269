.deck { display: flex; gap: 0.25rem; align-items: center; }
.segmented { margin-inline-end: auto; }
.segmented button { padding-inline: 0.6rem; }
.segmented [aria-pressed="true"] { background: var(--brass); color: var(--night); }
button { touch-action: manipulation; }

/* However long a track is, its list only takes the room that's spare. */
.track {
  --face-size: 1.1rem;
  display: flex;
  flex: 1 1 0px;
  flex-wrap: wrap;
  gap: 0.25rem;
  align-content: start;
  min-height: 2.1rem;
  margin: 0;
  padding: 0;
  overflow: auto;
  list-style: none;
  scrollbar-width: thin;
}

li { flex: none; margin: 0; }
li button { gap: 0.2rem; min-height: 1.9rem; padding: 0 0.3rem; border: var(--rule); font-size: 0.8rem; outline-offset: -2px; }
li .ahead { background: none; color: var(--muted-foreground); }
li [aria-current="true"] { border-color: var(--ice); background: #a8e0ff33; }
li .astray { border-color: #ff8795; }
strong { color: #ff8795; }
