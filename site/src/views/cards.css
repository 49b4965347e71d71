.stages {
  display: grid;
  grid-template-columns: repeat(4, minmax(12.25rem, 1fr));
  gap: 0.625rem;
  overflow-x: auto;
}
.stage {
  position: relative;
  display: flex;
  flex-direction: column;
  padding: 0.75rem 0.5rem 0.5rem;
  border-radius: 12px;
  background: light-dark(#e4e9ed, #1e2a36);
}
.stage > h2 { display: flex; justify-content: space-between; margin: 0 0.25rem; font-size: 0.9375rem }
.stage > p { margin: 0 0.25rem 0.625rem; font-size: 0.75rem; color: var(--muted-foreground) }

.pile { flex: 1; min-height: 6rem }
.pile > :global(li) { gap: 0.125rem; padding-inline: 0.125rem 0.5rem }

.site-card { display: grid; flex: 1; gap: 0.1875rem; min-width: 0; padding-block: 0.25rem; overflow-wrap: anywhere }
.site-card header {
  display: flex;
  flex-wrap: wrap;
  align-items: baseline;
  justify-content: space-between;
  gap: 0 0.5rem;
}
.site-card h3 { margin: 0; font-size: 0.9375rem }
.site-card h3 button { color: inherit; font: inherit; text-align: left; white-space: normal; text-decoration-color: var(--input) }
.site-card p {
  display: flex;
  align-items: center;
  gap: 0.375rem;
  margin: 0;
  font-size: 0.8125rem;
  color: var(--muted-foreground);
}
.site-card .notes { font-style: italic }
.site-card .caution {
  margin-top: 0.25rem;
  padding: 0.25rem 0.5rem;
  border-radius: 6px;
  line-height: 1.3;
  color: var(--tone);
  background: color-mix(in srgb, var(--tone) 10%, transparent);
}
.site-card footer:has(:global(button)) { display: flex; flex-wrap: wrap; gap: 0.25rem; margin-top: 0.375rem }
.site-card footer :global(button) { height: auto; white-space: normal }
