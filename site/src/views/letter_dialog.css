.letter { width: 46rem; max-width: calc(100vw - 1rem) }

header, footer { display: flex; flex-wrap: wrap; align-items: center; gap: 0.5rem }
header { justify-content: space-between }
h2 { font: 700 1.35rem var(--font-heading) }
footer span { margin-inline-end: auto }

.wording {
  max-height: 62dvh;
  padding: 1.1rem 1.25rem;
  border: 1px solid var(--border);
  border-radius: 4px;
  background: var(--paper);
  overflow-y: auto;
  overflow-wrap: anywhere;
}

.wording p { margin: 1em 0 0; white-space: pre-wrap }
