@import "stet/look";
@import "./layouts.css";

@palette { color: #e8bf6a; gray: cool }

:root {
  --font-heading: "Iowan Old Style", "Palatino Linotype", Palatino, "Liberation Serif", serif;
  --night: #0d1120;
  --ice: #a8e0ff;
  --brass: #e8bf6a;
  --rule: 1px solid #ffffff1a;
}

/* The page is always dark, and its grays are the blue of the frozen room. */
.dark {
  --background: var(--night);
  --foreground: #eef1f8;
  --card: #161c30;
  --popover: #161c30;
  --secondary: #222a44;
  --muted: #222a44;
  --accent: #2d3758;
}

.party-ruby { --party: #e74057; --party-ink: #fffaf0; }
.party-gold { --party: #fad25f; --party-ink: #1b1a26; }
.party-jade { --party: #70d6ad; --party-ink: #1b1a26; }

body { background: var(--night); }
dialog h2 { font-family: var(--font-heading); font-size: 1.5rem; }
