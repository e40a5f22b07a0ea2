.paper {
  display: grid;
  grid-template-columns: minmax(0, 1fr);
  gap: 0.75rem;
  padding: clamp(0.9rem, 2.4vw, 2.25rem);
  border-radius: 3px;
  background: var(--paper);
  box-shadow: 0 1px 2px #0002, 0 10px 28px -10px #0003;
  font-size: 0.9rem;
  overflow-wrap: anywhere;
}

dl, dd, h2, p { margin: 0 }

header { display: grid; grid-template-columns: 1fr auto; gap: 1.1rem }
b { font-weight: 600 }
h2 { grid-column: 1 / -1; font-size: 1.2rem }

.seller {
  grid-column: 1 / -1;
  display: flex;
  flex-wrap: wrap;
  align-items: baseline;
  gap: 0 0.7rem;
  padding-bottom: 0.6rem;
  border-bottom: 2px solid var(--foreground);
}

.seller strong { margin-inline-end: auto; font: 700 1.4rem var(--font-heading) }
.seller span, small, .small-print { color: var(--muted-foreground); font-size: 0.78rem }
.seller .street { display: flex; flex-wrap: wrap; column-gap: 0.7rem }
.buyer, .buyer .street { display: grid; align-content: start }

.facts { display: block }
.facts div { display: flex; align-items: baseline; justify-content: space-between; gap: 1.25rem }

.totals { display: block; justify-self: end; width: min(100%, 26rem) }
.totals > div { display: flex; justify-content: space-between; gap: 1rem; padding: 0.25rem 0.2rem }
.totals dt { color: inherit; font: inherit }
.totals dd { white-space: nowrap }
.totals small { display: block }
.totals .ruled { border-top: 1px solid var(--border); font-weight: 600 }
.totals .aside { padding-inline-start: 1.1rem; font-size: 0.84rem }
.totals .aside dt { color: var(--muted-foreground) }
.totals .foreign dd { padding-inline-end: 1.55rem }
.totals .due { padding-top: 0.5rem; border-top: 3px double var(--foreground); font-size: 1.1rem; font-weight: 700 }

.small-print {
  display: flex;
  flex-wrap: wrap;
  justify-content: space-between;
  gap: 0.5rem 1.5rem;
  padding-top: 0.75rem;
  border-top: 1px solid var(--border);
}

.account { display: grid; grid-template-rows: auto auto; grid-auto-flow: column; column-gap: 1.5rem }
.payee { color: var(--foreground); font-weight: 600 }

@media (width < 30rem) { header { grid-template-columns: 1fr } }
