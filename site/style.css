@import "stet/look";

@palette { color: #0f766e; gray: warm }

/* The page is drawn like a comic: ink outlines on warm paper, with yellow caption boxes. */
:root {
  --paper: light-dark(#fbf4e4, #1e1822);
  --sheet: light-dark(#fffdf8, #2a2230);
  --ink: light-dark(#2b1d2e, #f3e9dc);
  --outline: light-dark(#2b1d2e, #0d0a10);
  --rule: light-dark(#e3d7c0, #463a4f);
  --dots: light-dark(#e8dcc4, #2f2636);
  --fox: light-dark(#c9490e, #ff9a5c);
  --yellow: #ffd95e;
  --on-yellow: #2b1d2e;
  --checks: repeating-conic-gradient(#e2dee4 0 25%, #fff 0 50%) 0 0 / 10px 10px;
  --radius: 8px;
  --font-size: 16px;
  --font-heading: ui-rounded, "Arial Rounded MT Bold", "Trebuchet MS", system-ui, sans-serif;
}

/* This keeps a focused field clear of the form's sticky footer. */
html { scroll-padding-bottom: 5rem; }

body {
  min-height: 100dvh;
  background: radial-gradient(var(--dots) 0.8px, transparent 1.2px) 0 0 / 14px 14px, var(--paper);
  color: var(--ink);
}

main {
  max-width: 76rem;
  margin-inline: auto;
  padding: 1.5rem clamp(0.75rem, 3vw, 2rem) 4rem;
}

h1, h2, h3 { font-weight: 800; }
h1:focus { outline: none; }
figure { margin: 0; }

.sheet {
  padding: clamp(0.85rem, 2vw, 1.5rem);
  border: 2.5px solid var(--outline);
  border-radius: 12px;
  background: var(--sheet);
  box-shadow: 5px 5px 0 var(--outline);
}

.caption {
  width: fit-content;
  padding: 0.15rem 0.55rem;
  border: 2px solid var(--outline);
  background: var(--yellow);
  color: var(--on-yellow);
  font: 800 0.8rem/1.4 var(--font-heading);
  letter-spacing: 0.03em;
  text-transform: uppercase;
}

.inked { border: 2px solid var(--outline); background: var(--sheet); font-weight: 700; }
.inked:hover { background: var(--yellow); color: var(--on-yellow); }

/* The one button on a screen that leads on to the next. */
.onward {
  height: auto;
  padding: 0.7rem 1.2rem;
  border: 2.5px solid var(--outline);
  box-shadow: 3px 3px 0 var(--outline);
  font: 800 1.05rem var(--font-heading);
}

canvas { display: block; width: 100%; height: auto; }
figure > canvas.picture { border: 2.5px solid var(--outline); }

@media (prefers-reduced-motion: reduce) {
  * { transition: none !important; animation: none !important; }
}
