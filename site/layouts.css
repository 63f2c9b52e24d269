/*
The page's layouts. Every rule that depends on the window's size is here, and the views' own
styles are those of the full layout.

| Layout       | Width, rem | Height, rem | For example  | What gives way                         |
|--------------|------------|-------------|--------------|----------------------------------------|
| Full         | 52 or more | 46 or more  | 1280 by 800  | Nothing                                |
| Short window | 52 or more | 32 to 46    | 1280 by 630  | The reminder                           |
| Tall phone   | under 52   | 46 or more  | 390 by 844   | That, and the panel goes underneath    |
| Short phone  | under 52   | 32 to 46    | 375 by 667   | Those, and the four move buttons       |
| Sideways     | 36 or more | under 32    | 844 by 390   | The reminder and the four move buttons |

A tablet that's held upright counts as a tall phone, and a window under 36 by 32 as a short one.

This sheet comes before the views' own, so each selector has to outweigh theirs. That's why some
begin with `main`.
*/

/* Full: the picture and its line on the left, and the panel on the right. */
main {
  display: grid;
  grid-template: "top top" auto "stage panel" 1fr "coach panel" auto / minmax(0, 1fr) 23rem;
  min-height: 100dvh;
  background: var(--night);
}

aside {
  --foot: 1rem;
  grid-area: panel;
  display: flex;
  flex-direction: column;
  gap: 0.75rem;
  padding: 1rem 1rem 0;
  border-inline-start: var(--rule);
}

/* Whatever is scrolled to has to clear the buttons at the foot of the window. */
html { scroll-padding-bottom: 6rem; }

/* All but Full: there's no room for the reminder of how to play. */
@media (width < 52rem), (height < 46rem) {
  main .reminder { display: none; }
  main .pad { margin-top: auto; }
}

/* Short window, Short phone and Sideways: the buttons are as low as they go. */
@media (height < 46rem) {
  main .pad button, .onward .primary { min-height: 2.3rem; }
}

/* Tall phone: they're only a little lower than in Full. */
@media (width < 52rem) and (height >= 46rem) {
  main .pad button, .onward .primary { min-height: 2.5rem; }
}

/* Both phones and Sideways: the type is smaller, the orders share a row, and no keys are shown. */
@media (width < 52rem), (height < 32rem) {
  .banner h2 { padding: 0.1rem 0.5rem 0.25rem 0.3rem; font-size: 0.8rem; }
  .banner button { width: 6.5rem; height: auto; margin: 0.2rem; padding: 0.2rem 0.3rem; gap: 0.2rem; font-size: 0.75rem; line-height: 1.1; white-space: normal; }

  main .coach { min-height: 4rem; padding: 0.2rem 0.5rem; }
  .coach p { font-size: 0.95rem; line-height: 1.2; }

  main .moments { gap: 0.2rem; }
  .moments strong { font-size: 1.6rem; }

  main .orders { --face-size: 1.4rem; display: flex; gap: 0.35rem; }
  .orders li { flex: auto; grid-template: "title" "dice" "tip"; justify-items: center; gap: 0.1rem; padding: 0.25rem 0.25rem 0.2rem; }
  .orders h2 { font-size: 0.95rem; text-align: center; }
  .orders .dice { justify-content: center; }
  .orders .dice, main .pay { line-height: 1.2; }
  .orders .tip { justify-self: center; line-height: 1.1; }
  .orders .meaning { display: none; }

  .pad .key { display: none; }
}

/* Both phones: there's one column, and the courses have the header's second row. */
@media (width < 52rem) {
  /* The picture leaves room for the rest with a hint, so that it doesn't shift when one appears. It
     gives up more if a long message needs that. */
  main {
    --rest: 29rem;
    --picture: minmax(12rem, min(92vw, 100dvh - var(--rest)));
    grid-template: "top" min-content "stage" var(--picture) "coach" min-content "panel" minmax(min-content, 1fr) / minmax(0, 1fr);
    height: 100dvh;
  }

  aside { --foot: 0.5rem; gap: 0.3rem; padding: 0.2rem 0.75rem 0; border: 0; }

  main > header { column-gap: 0; padding: 0.25rem 0.75rem 0.5rem; }
  main h1 { margin-inline-end: auto; }
  main .courses { flex-basis: 70%; gap: 0.2rem; justify-content: space-between; order: 1; }
  .courses li { font-size: 0.7rem; }
  main .earned { order: 2; padding-inline-start: 0.75rem; font-size: 0.7rem; }
  main .earned strong { font-size: 1.1rem; }
}

/* Both phones: a look back's moves are one row, which scrolls. */
@media (width < 52rem) and (height >= 32rem) {
  main .track { flex: none; flex-wrap: nowrap; min-height: 1.9rem; }
}

/* Short phone and Sideways: tapping the room does the move buttons' job, and the picture gets their
   height. */
@media (width < 52rem) and (height < 46rem), (height < 32rem) {
  main { --rest: 24rem; }
  main .pad { display: none; }
  main .dock { margin-top: auto; }
}

/* Sideways: the panel is beside the picture again. Under 52rem this overrides the phones' one
   column, and keeps their header. */
@media (width >= 36rem) and (height < 32rem) {
  main { grid-template: "top top" auto "stage panel" minmax(10rem, 1fr) "coach panel" auto / minmax(0, 1fr) 22rem; }
  aside { --foot: 0.5rem; gap: 0.4rem; padding: 0.5rem 0.5rem 0; border-inline-start: var(--rule); }
}

/* Sideways, when it's wide enough for a header of one row: that row is tighter. */
@media (width >= 52rem) and (height < 32rem) {
  main > header { column-gap: 0.5rem; padding-block: 0.3rem; }
}

/* On the narrowest phones, the icons make way for the hint's price. */
@media (width < 24rem) {
  .tools svg { display: none; }
}

/* At these heights a hint can be what makes the page scroll, and a scroll bar would shift it. */
@media (32rem <= height < 41rem) {
  html { scrollbar-gutter: stable; }
}
