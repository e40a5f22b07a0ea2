.warnings { margin-block: 0.5rem; padding-inline-start: 0.75rem; border-inline-start: 3px solid var(--foreground) }
p { margin: 0; overflow-wrap: anywhere }

.which {
  display: inline;
  font-weight: 650;
  text-decoration: underline;
  text-underline-offset: 0.2em;
  cursor: pointer;
}
