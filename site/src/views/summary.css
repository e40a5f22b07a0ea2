.summary {
  grid-column: 1 / -1;
  display: flex;
  flex-wrap: wrap;
  align-items: center;
  gap: 0.75rem 1.75rem;
  padding: 0.85rem 1.25rem;
  border: 1px solid color-mix(in srgb, var(--tone) 25%, transparent);
  border-radius: var(--radius);
  background: color-mix(in srgb, var(--tint) 55%, var(--paper));
}

.verdict { flex: 1 1 30rem; min-width: 0; font-size: 0.9rem; overflow-wrap: anywhere }
h2 { margin: 0 0 0.35rem; font: 700 1.55rem/1.2 var(--font-heading) }
p { margin: 0 }

ol { display: grid; gap: 0.25rem; margin: 0; padding: 0 }
li { display: flex; align-items: baseline; gap: 0.45rem; margin: 0 }
.effect { display: inline-block }

.flat-basis { margin-top: 0.25rem }

.where, .basis {
  display: inline;
  color: var(--tone);
  font-weight: 650;
  text-decoration: underline;
  text-underline-offset: 0.2em;
  cursor: pointer;
}

dl { display: flex; flex-wrap: wrap; gap: 0.25rem 1.5rem; margin: 0 }
dt { font-size: 0.78rem }
dd { margin: 0; font-size: 1.3rem; font-weight: 650; line-height: 1.2; white-space: nowrap }
.recomputed dd { color: var(--tone) }

@media print { .primary { display: none } }
