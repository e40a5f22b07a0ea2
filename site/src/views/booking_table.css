.booking {
  padding: clamp(0.6rem, 1.6vw, 1.25rem);
  border-radius: 3px;
  background: var(--paper);
  box-shadow: 0 1px 2px #0002, 0 10px 28px -10px #0003;
  font-size: 0.9rem;
}

.caution { margin: 0 0 0.5rem; padding: 0.5rem 0.75rem; border-radius: var(--radius); background: var(--tint); color: var(--tone) }

/* The table scrolls with the page, so its header and its sums stick to the window. */
.rows { overflow: visible; border: 0; border-radius: 0; background: none; --row-background: var(--paper) }
.rows :global(th) { background: var(--paper) }

.sums { background: var(--paper); box-shadow: 0 -2px var(--foreground) }
.sums :global(td), .sums .name { font-weight: 700 }
@media screen { .sums { position: sticky; bottom: var(--inspector-height, 0px) } }

.name { overflow-wrap: anywhere }
small { display: block; color: var(--muted-foreground); font-size: 0.78rem; font-weight: 400 }

/* On a phone, a card's numbers stand side by side for as long as they fit. */
@media screen and (width <= 48rem) {
  .item, .sums { display: flex; flex-wrap: wrap; justify-content: end; gap: 0 0.5rem; padding-block: 0.4rem }
  .rows :global(td:first-child) { flex: 0 0 100% }
  .rows :global(td + td) { display: grid; justify-items: end; flex: none; width: auto; min-width: 26%; padding: 0 }
  .rows :global(td + td)::before { width: auto; margin: 0 }
  .rows :global(td:nth-child(2)) { justify-items: start; min-width: 0; margin-inline-end: auto }
  .sums :global(td:nth-child(2)) { display: none }
}
