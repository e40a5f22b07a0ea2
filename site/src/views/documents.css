.workspace {
  display: grid;
  grid-template-columns: repeat(2, minmax(0, 1fr));
  align-items: start;
  gap: 1rem 2rem;
  padding-top: 1rem;
}

.unreadable { grid-column: 1 / -1; padding: 0.9rem 1.25rem; border-radius: var(--radius); background: var(--tint) }
.workspace:not(.editing) > .unreadable + :global(section) { grid-column: 1 / -1 }
.unreadable h2 { margin: 0; color: var(--tone); font: 700 1.5rem var(--font-heading) }
.unreadable p { margin: 0.25rem 0 0; overflow-wrap: anywhere }

/* The verdict changes at each key, and the editor below it mustn't jump. */
.editing > :global(:first-child) { height: 7.5rem; overflow-y: auto }

@media (width < 77rem) { .workspace { grid-template-columns: minmax(0, 1fr) } }

/* Beside the invoice, the diagram stays in view, and scrolls by itself if it's taller than that. */
@media screen and (width >= 77rem) {
  .workspace > :global(.diagram) {
    position: sticky;
    top: 1rem;
    max-height: calc(100dvh - var(--inspector-height, 0px) - 3.5rem);
  }
}
