.mark {
  display: inline-grid;
  place-items: center;
  flex: none;
  min-width: 1.15rem;
  height: 1.15rem;
  border-radius: 1rem;
  color: var(--tone);
  font: 700 0.72rem/1 var(--font-sans);
}

.mark :global(svg) { width: 0.9rem; height: 0.9rem; stroke-width: 2.6 }
.mark[data-standing="mistake"] { padding-inline: 0.25rem; background: var(--tone); color: var(--paper) }
