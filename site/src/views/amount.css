.amount {
  display: inline-grid;
  grid-template-columns: auto auto;
  align-items: center;
  justify-items: end;
  column-gap: 0.15rem;
}

.stated {
  padding: 0.05rem 0.25rem;
  border-radius: 4px;
  font-variant-numeric: tabular-nums;
  white-space: nowrap;
}

.stated, .factor {
  cursor: pointer;
  scroll-margin-top: 0.5rem;
  text-decoration: underline dotted color-mix(in srgb, currentColor 45%, transparent);
  text-underline-offset: 0.22em;
}

.factor { display: inline; border-radius: 2px }

:is(.stated, .factor):hover { color: var(--primary-text); text-decoration: underline }
:is(.stated, .factor)[aria-current="true"] { outline: 2px solid var(--primary-text); outline-offset: 1px }

[data-standing="carried"] .stated { background: var(--tint) }
[data-standing="mistake"] .stated { background: var(--tint); box-shadow: inset 0 0 0 1.5px var(--tone) }

.correction {
  padding-inline: 0.25rem;
  color: var(--tone);
  font: italic 600 0.85em/1.4 var(--font-heading);
  font-variant-numeric: lining-nums;
  white-space: nowrap;
}

.correction::before { content: "→ " / "" }
