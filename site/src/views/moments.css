.moments { display: grid; grid-template-columns: auto 1fr; align-items: baseline; gap: 0.4rem; }
p { margin: 0; }
strong { color: var(--ice); font: 700 2.3rem/1 var(--font-heading); }
.spent strong { color: #ff8795; }
.source { color: var(--muted-foreground); font-size: 0.8rem; text-align: end; }

.beads { grid-column: 1 / -1; display: flex; gap: 2px; }
i { flex: 1; height: 0.5rem; border-radius: 3px; background: #ffffff1c; transition: background 0.2s; }
i.lit { background: var(--ice); }
i.lit.carried { background: var(--brass); }
.source span { color: var(--brass); }
