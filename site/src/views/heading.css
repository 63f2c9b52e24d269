header { grid-area: top; display: flex; flex-wrap: wrap; gap: 0.2rem 1rem; align-items: center; padding: 0.5rem 1rem; border-bottom: var(--rule); }
h1 { margin: 0; font-size: clamp(1rem, 2.2vw, 1.6rem); }
h1 em { color: var(--ice); }

.courses { display: flex; flex: 1; gap: clamp(0.45rem, 1.6vw, 1.4rem); justify-content: center; margin: 0; padding: 0; }
li { position: relative; display: grid; gap: 0.1rem; justify-items: center; margin: 0; color: var(--muted-foreground); font-size: 0.8rem; }
li[aria-current="step"] { color: var(--brass); font-weight: 700; }
li button { color: inherit; font: inherit; text-decoration: underline dotted; text-underline-offset: 0.15em; }
li button::after { content: ""; position: absolute; inset: -0.2rem; border-radius: 0.3rem; }
li button:hover { color: var(--foreground); }
li button.open::after { border: 1px solid var(--brass); }
li span { display: flex; gap: 3px; }
i { width: 7px; height: 7px; border-radius: 2px; background: #ffffff26; }
i.served { background: var(--party); }

.earned { margin: 0; color: var(--muted-foreground); white-space: nowrap; }
.earned strong { color: var(--brass); font: 700 1.4rem/1 var(--font-heading); }
