.lines { max-height: 44rem; border: 0; border-radius: 0; background: none; --row-background: var(--paper) }
.lines :global(th) { background: var(--paper) }
.lines :global(th + th) { padding-inline-end: 1.75rem }
@media (width > 48rem) { .lines :global(td) { padding: 0.55rem 0.2rem; vertical-align: top } }

.item { display: grid; grid-template-columns: minmax(1.3rem, auto) 1fr; column-gap: 0.3rem }
.position { grid-row: span 2; color: var(--muted-foreground); font-weight: 400 }
.item > :not(.position) { grid-column: 2 }
.description { font-weight: 500; overflow-wrap: anywhere }
small { color: var(--muted-foreground); font-size: 0.78rem; font-weight: 400 }
.rate { margin-inline-end: 0.2rem }

.adjustments { display: block; margin: 0.25rem 0 0; font-size: 0.84rem; font-weight: 400 }
.adjustments > div, .adjustments dt { display: flex; flex-wrap: wrap; align-items: baseline; column-gap: 0.5rem }
.adjustments dt { flex: 1 1 8rem; color: inherit; font: inherit }
.adjustments dd { margin: 0 0 0 auto; white-space: nowrap }
.reason { overflow-wrap: anywhere }
.method { color: var(--muted-foreground); font-size: 0.78rem }

@media print { .lines { max-height: none } }
