.document-bar { display: flex; align-items: center; gap: 0 0.5rem; border-bottom: 1px solid var(--border) }
.document-bar :global([role="tablist"]) { flex: 1 1 0; min-width: 0; border: 0; box-shadow: none }
.document-bar :global([role="tab"]):has(.no-room) { display: none }

/* Where room is short, the other tabs' names are cut, and then the open one's wraps. A mark stays. */
.document-bar :global([role="tab"]) { flex: 0 1000 auto; min-width: 2.5rem; height: auto; padding-block: 0.25rem }
.document-bar :global([role="tab"][aria-selected="true"]) { flex-shrink: 1 }
.document-bar :global([role="tab"] > svg) { margin: 0 }
.name { max-width: 24rem; overflow: hidden; text-overflow: ellipsis }
:global(:is([aria-selected="true"], [role="menuitem"])) > .name { white-space: normal; overflow-wrap: anywhere; text-align: start }

.hidden-files { flex: none }
.hidden-files[data-standing="mistake"] { background: var(--tint); color: var(--tone) }

@media (width < 40rem) {
  .document-bar { flex-wrap: wrap }
  .hidden-files { order: 1; width: 100%; height: auto; margin-block: 0.3rem; white-space: normal }
}

@media print { .document-bar { display: none } }
