.inspector {
  position: fixed;
  inset: auto 0 0;
  z-index: 10;
  display: grid;
  grid-template-columns: minmax(13rem, 1fr) minmax(min-content, 1.1fr) minmax(0, 1.1fr);
  grid-template-rows: minmax(0, 1fr);
  gap: 0.75rem 2rem;
  height: var(--inspector-height);
  padding: 0.9rem max(var(--gutter), 50vw - 48rem) 0.6rem;
  border-top: 3px solid var(--tone);
  outline: none;
  background: var(--paper);
  box-shadow: 0 -10px 30px -12px #0005;
  font-size: 0.875rem;
}

.finding, .source { overflow-y: auto; overflow-wrap: anywhere }
.close { position: absolute; top: 0.4rem; right: 0.5rem }

h2 { display: inline; margin: 0 0.6rem 0 0; font: 700 1.35rem var(--font-heading); vertical-align: middle }
p { margin: 0.4rem 0 0 }
b { white-space: nowrap }

.standing {
  display: inline-flex;
  align-items: center;
  gap: 0.3rem;
  margin: 0;
  padding: 0.15rem 0.6rem 0.15rem 0.25rem;
  border-radius: 1rem;
  background: var(--tint);
  color: var(--tone);
  font-size: 0.8rem;
  font-weight: 600;
  vertical-align: middle;
}

.comparison { font-size: 1rem }
.contributions { display: grid; gap: 0.2rem; margin: 0.5rem 0 0; padding: 0; list-style: none }
.contributions li { margin: 0 }
.figure-link { display: inline-flex; align-items: center; gap: 0.3rem }
.figure-link button { flex-shrink: 1; text-align: start; white-space: normal }

.working { --background: var(--paper); --row-background: var(--paper); align-self: start; max-height: 100%; font-size: 0.85rem }
.working :global(:is(th, td, tr)) { height: auto; padding-block: 0.35rem }
.working :global(td) { overflow-wrap: anywhere }
.working :global(th) { background: var(--paper) }

.place { margin: 0 0 0.6rem; color: var(--muted-foreground) }

@media (width < 56rem) {
  .inspector { display: block; overflow-y: auto }
  .working { max-height: 18rem; margin-block: 0.75rem }
  .close { position: fixed; top: auto; bottom: calc(var(--inspector-height) - 3rem); z-index: 3; background: var(--paper) }
}

@media print { .inspector { display: none } }
