@import "stet/look";

@palette { color: #e8bf6a; gray: cool }

:root {
  --font-heading: "Iowan Old Style", "Palatino Linotype", Palatino, "Liberation Serif", serif;
  --night: #0d1120;
  --ice: #a8e0ff;
  --brass: #e8bf6a;
  --rule: 1px solid #ffffff1a;
}

.party-ruby { --party: #e74057; --party-ink: #fffaf0; }
.party-gold { --party: #fad25f; --party-ink: #1b1a26; }
.party-jade { --party: #70d6ad; --party-ink: #1b1a26; }

body { background: var(--night); }

main {
  display: grid;
  grid-template: "top top" auto "stage panel" 1fr "coach panel" auto / minmax(0, 1fr) 23rem;
  min-height: 100dvh;
  background: var(--night);
}

.coach {
  grid-area: coach;
  align-content: center;
  min-height: 4rem;
  margin: 0;
  padding: 0.4rem 1rem;
  border-top: var(--rule);
  font: 1.1rem/1.35 var(--font-heading);
  text-align: center;
  text-wrap: balance;
}

aside {
  grid-area: panel;
  display: flex;
  flex-direction: column;
  gap: 0.75rem;
  padding: 1rem;
  border-inline-start: var(--rule);
}

@media (width < 52rem) {
  main { grid-template: "top" auto "stage" auto "coach" auto "panel" 1fr / minmax(0, 1fr); }
  .coach { min-height: 4.4rem; padding: 0.3rem 0.5rem 0; font-size: 0.95rem; }
  aside { gap: 0.5rem; padding: 0.6rem 0.75rem; border: 0; }
}
