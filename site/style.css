@import "stet/look";

@palette { color: #e8bf6a; gray: cool }

:root {
  --font-heading: "Iowan Old Style", "Palatino Linotype", Palatino, "Liberation Serif", serif;
  --night: #0d1120;
  --ice: #a8e0ff;
  --brass: #e8bf6a;
  --rule: 1px solid #ffffff1a;
}

/* The page is always dark, and its grays are the blue of the frozen room. */
.dark {
  --background: var(--night);
  --foreground: #eef1f8;
  --card: #161c30;
  --popover: #161c30;
  --secondary: #222a44;
  --muted: #222a44;
  --accent: #2d3758;
}

.party-ruby { --party: #e74057; --party-ink: #fffaf0; }
.party-gold { --party: #fad25f; --party-ink: #1b1a26; }
.party-jade { --party: #70d6ad; --party-ink: #1b1a26; }

/* Whatever is scrolled to has to clear the buttons at the foot of the window. */
html { scroll-padding-bottom: 6rem; }

/* At these heights a hint can be what makes the page scroll, and a scroll bar would shift it. */
@media (32rem <= height < 41rem) {
  html { scrollbar-gutter: stable; }
}

body { background: var(--night); }
dialog h2 { font-family: var(--font-heading); font-size: 1.5rem; }

main {
  display: grid;
  grid-template: "top top" auto "stage panel" 1fr "coach panel" auto / minmax(0, 1fr) 23rem;
  min-height: 100dvh;
  background: var(--night);
}

aside {
  --foot: 1rem;
  grid-area: panel;
  display: flex;
  flex-direction: column;
  gap: 0.75rem;
  padding: 1rem 1rem 0;
  border-inline-start: var(--rule);
}

@media (width < 52rem) {
  /* The picture leaves room for the rest with a hint, so that it doesn't shift when one appears. It
     gives up more if a long message needs that. */
  main {
    --rest: 29rem;
    --picture: minmax(12rem, min(92vw, 100dvh - var(--rest)));
    grid-template: "top" min-content "stage" var(--picture) "coach" min-content "panel" minmax(min-content, 1fr) / minmax(0, 1fr);
    height: 100dvh;
  }

  aside { --foot: 0.5rem; gap: 0.3rem; padding: 0.2rem 0.75rem 0; border: 0; }
}

/* The four move buttons have given way. */
@media (width < 52rem) and (height < 46rem) {
  main { --rest: 24rem; }
}

/* A phone on its side. */
@media (width >= 36rem) and (height < 32rem) {
  main { grid-template: "top top" auto "stage panel" minmax(10rem, 1fr) "coach panel" auto / minmax(0, 1fr) 22rem; }
  aside { --foot: 0.5rem; gap: 0.4rem; padding: 0.5rem 0.5rem 0; border-inline-start: var(--rule); }
}
