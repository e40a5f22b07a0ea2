.pane { --code-max-height: max(24rem, 100dvh - 18rem); --code-min-height: 24rem }

header { display: flex; flex-wrap: wrap; align-items: center; justify-content: end; gap: 0.5rem; margin-bottom: 0.6rem }
.segmented { flex: none; margin-inline-end: auto; background: light-dark(#e3dfd5, #2b2927) }
p { flex: 1 1 8rem; margin: 0; color: var(--muted-foreground); font-size: 0.8rem; text-align: end }

.listing { border: 1px solid var(--border); border-radius: var(--radius); background: var(--paper) }

/* These hold a list that redraws its rows as it scrolls. If the browser kept the page's place by
   something in there, the page would jump. */
.listing, .pane > :global(.paper) { overflow-anchor: none }

@media print { header { display: none } }
