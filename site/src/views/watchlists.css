ol, ul { margin: 0; padding: 0; list-style: none }
li {
  display: grid;
  grid-template-columns: 7rem minmax(0, 1fr);
  gap: 0.75rem;
  margin: 0.625rem 0 0;
  padding-top: 0.625rem;
  border-top: 1px solid var(--border);
  font-size: 0.875rem;
}
li p { margin: 0 }
li small { display: block; color: var(--muted-foreground) }
.is-soon strong { color: var(--no-fuel) }

.needs p { display: flex; gap: 0.5rem }
.needs :global(svg) { flex: none; margin-top: 0.125rem; color: var(--tone) }
