@import "stet/look";

@palette { color: #24477f; gray: warm }

:root {
  --font-heading: Charter, "Iowan Old Style", Cambria, "Liberation Serif", serif;
  --desk: light-dark(#f1eee7, #161514);
  --paper: light-dark(#fffefb, #232120);
  --gutter: clamp(0.6rem, 2vw, 1.75rem);
}

/* Whatever has a standing takes its ink from --tone, and its background from --tint. */
[data-standing="right"] { --tone: light-dark(#1d7347, #6fd19c); --tint: light-dark(#e7f4ea, #1b3126) }
[data-standing="given"] { --tone: var(--muted-foreground); --tint: var(--muted) }
[data-standing="mistake"] { --tone: light-dark(#bd2520, #ff8d84); --tint: light-dark(#fde9e6, #44201d) }
[data-standing="carried"] { --tone: light-dark(#8f5a00, #eeb955); --tint: light-dark(#fdf2d5, #392d14) }

body { background: var(--desk) }

.app { display: flex; flex-direction: column; min-height: 100dvh }

.app main {
  flex: 1;
  width: min(100%, 100rem);
  margin-inline: auto;
  padding: 0.5rem var(--gutter) 2.5rem;
  outline: none;
}

.top-bar {
  display: flex;
  flex-wrap: wrap;
  align-items: center;
  gap: 0.4rem;
  padding: 0.55rem var(--gutter);
  border-bottom: 1px solid var(--border);
  background: var(--paper);
}

.top-bar h1 { display: flex; align-items: center; gap: 0.5rem; margin: 0 auto 0 0; font-size: 1.25rem }
.top-bar h1 svg { color: var(--primary-text) }
.top-bar > p { margin: 0 0.75rem; font-size: 0.85rem }

.app.dropping::after {
  content: "Drop it to open the invoice";
  position: fixed;
  inset: 0.75rem;
  z-index: 20;
  display: grid;
  place-items: center;
  border: 3px dashed var(--primary);
  border-radius: 1rem;
  background: color-mix(in srgb, var(--paper) 88%, transparent);
  font: 700 2rem var(--font-heading);
  pointer-events: none;
}

.welcome { max-width: 46rem; margin: 12vh auto; border: 2px dashed var(--input); background: var(--paper) }
.welcome h2 { font: 700 1.75rem var(--font-heading) }
.welcome .row { justify-content: center; max-width: none; margin-top: 1rem }

@media (width < 36rem) {
  .top-bar { justify-content: end }
  .top-bar h1 { width: 100% }
}

@media print { .top-bar { display: none } }

/* The inspector covers the foot of the window, so the page leaves that much room to scroll into. */
:root:has(#inspector) {
  --inspector-height: min(16rem, 48dvh);
  padding-bottom: var(--inspector-height);
  scroll-padding-bottom: calc(var(--inspector-height) + 1.5rem);

  @media (width < 56rem) { --inspector-height: 48dvh }
}
