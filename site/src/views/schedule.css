.schedule { display: grid; grid-template-columns: minmax(0, 1fr); gap: 0.625rem }
.schedule > header { display: flex; align-items: center; justify-content: space-between; gap: 1rem }
.schedule > header button { flex: none }

.lane > header { display: flex; align-items: center; gap: 0.5rem }
.lane > header > :global(svg) { flex: none }
.lane > header .hint { flex: none; margin-left: auto }
.lane h3, .unfit h3 { margin: 0; font-size: 0.9375rem }
.lane h3 button { color: inherit; font: inherit; text-align: left; white-space: normal; text-decoration-color: var(--input) }

.worth { margin: 0; font-size: 0.875rem }

.lane { --tone: var(--live); display: grid; grid-template-columns: minmax(0, 1fr); gap: 0.375rem }
.lane[data-kind="truck"] { --tone: var(--no-fuel) }
.by-hand { --tone: var(--muted-foreground) }

/* Each bar has its own row, since an hour is too narrow to hold words. */
.slot, .axis { --about: 21rem }
.slot { display: grid; grid-template-columns: var(--about) minmax(0, 1fr); align-items: center }
.about { display: flex; align-items: center; justify-content: space-between; gap: 0.5rem; padding-right: 0.75rem; line-height: 1.3 }
.about :global(button) { flex: none }
.actions { display: grid; flex: none }
.about strong, .unfit strong { font-size: 0.875rem; font-weight: 500 }
.about small, .unfit small { font-size: 0.8125rem; color: var(--muted-foreground) }
.about small { display: block; text-wrap: balance }
.is-overdue { --tone: var(--damaged) }
.is-overdue small { font-weight: 600; color: var(--tone) }

.axis { display: flex; margin-left: var(--about); font-size: 0.75rem; color: var(--muted-foreground) }
.axis span { flex: 1; padding-left: 0.25rem; border-left: 1px solid var(--input); white-space: nowrap }
.track {
  position: relative;
  height: 1rem;
  background: linear-gradient(to right, var(--input) 1px, transparent 0) 0 / 25%, var(--desk);
}
.bar {
  position: absolute;
  inset-block: 0;
  min-width: 3px;
  border: 1px solid var(--tone);
  border-radius: 3px;
  background: color-mix(in srgb, var(--tone) 45%, var(--card));
}
.is-sent .bar { background: var(--tone) }

.unfit { border-style: dashed; border-color: var(--input); background: none }
.unfit p { margin: 0.375rem 0 0 }

@media (width < 44rem) {
  .slot { grid-template-columns: minmax(0, 1fr); gap: 0.1875rem; margin-top: 0.125rem }
  .about { padding: 0 }
  .axis { margin: 0 }
  .track { height: 0.75rem }
}
