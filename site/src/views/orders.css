.orders { --face-size: 1.9rem; display: grid; gap: 0.5rem; margin: 0; padding: 0; list-style: none; }

li {
  display: grid;
  grid-template: "title tip" auto "meaning dice" auto / 1fr auto;
  gap: 0.3rem 0.5rem;
  margin: 0;
  padding: 0.55rem 0.75rem 0.35rem;
  border: 1px solid color-mix(in srgb, var(--party) 30%, transparent);
  border-radius: 0.6rem;
  transition: background 0.3s, border-color 0.3s;
}

li.met { border-color: var(--party); background: color-mix(in srgb, var(--party) 18%, transparent); }
h2, p { margin: 0; }
h2 { grid-area: title; font-size: 1.2rem; line-height: 1.2; }
.meaning { grid-area: meaning; color: var(--muted-foreground); font-size: 0.85rem; }
.tip { grid-area: tip; display: flex; gap: 0.25rem; align-items: center; justify-self: end; font-weight: 700; }
li:not(.met) .tip { color: var(--muted-foreground); }
.dice { grid-area: dice; display: flex; flex-wrap: wrap; gap: 0.2rem; justify-content: end; }
.dice span { display: grid; justify-items: center; font-size: 0.7rem; font-weight: 700; }

.pay { color: var(--muted-foreground); font-size: 0.85rem; text-align: center; }
.pay strong { color: var(--brass); }
