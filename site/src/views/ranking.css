.ranking { display: grid; grid-template-columns: minmax(0, 1fr); gap: 0.625rem; outline: none }
.ranking h2 { margin: 0; font-size: 1.25rem }
.ranking > h3 { margin: 0.625rem 0 0; font-size: 0.875rem }

.step, .under-way { display: grid; gap: 0.5rem; padding: 0.75rem 0.875rem }
.under-way { background: color-mix(in srgb, var(--live) 8%, var(--card)) }
.step.is-blocked { border-style: dashed; border-color: var(--input); background: none }
.step:has([aria-pressed="true"]) { border-color: var(--live); box-shadow: inset 0 0 0 1px var(--live) }

.step header { display: flex; align-items: center; gap: 0.625rem }
.step h3 { flex: 1; margin: 0; font-size: 0.9375rem }
.rank {
  display: grid;
  flex: none;
  place-items: center;
  width: 1.5rem;
  height: 1.5rem;
  border-radius: 50%;
  font-size: 0.8125rem;
  font-weight: 700;
  color: var(--card);
  background: var(--live);
}
.is-blocked .rank { background: var(--muted-foreground) }

.job, .together {
  display: grid;
  grid-template-columns: 1.5rem minmax(0, 1fr) auto;
  align-items: center;
  gap: 0.625rem;
  margin: 0;
  line-height: 1.3;
}
.job > :global(svg), .together > :global(svg) { justify-self: center }
.job strong { display: block; font-size: 0.875rem; font-weight: 500 }
.job small { font-size: 0.75rem; color: var(--muted-foreground) }
.job.is-overdue small { font-weight: 600; color: var(--damaged) }
.under-way small { display: block; text-wrap: balance }
.actions { display: grid; gap: 0.25rem }
.together { font-size: 0.8125rem; font-weight: 600; color: var(--cut-off) }
.relies { padding-left: 2.125rem }

/* The line above the figures is a bar, which compares this step's score with the best. */
.step footer {
  display: flex;
  justify-content: space-between;
  gap: 0.5rem;
  padding-top: 0.5rem;
  font-size: 0.75rem;
  color: var(--muted-foreground);
  background: linear-gradient(to right, var(--live) var(--share), var(--border) 0) top / 100% 3px no-repeat;
}

/* A step that's being ranked again shows only its jobs. It keeps its size, so that no button moves
   from under the pointer. */
.is-stale { position: relative }
.is-stale > * { visibility: hidden }
.is-stale :is(.pending, .job strong, .actions), .is-stale .job > :global(svg) { visibility: visible }
.pending { position: absolute; top: 1rem; left: 3rem }

/* On a wide screen the ranking scrolls by itself, so that the map stays in sight for a preview. */
@media screen and (width >= 70rem) {
  .ranking {
    position: sticky;
    top: 1rem;
    max-height: calc(100dvh - 2rem);
    padding-right: 0.25rem;
    overflow-y: auto;
    scrollbar-width: thin;
  }
}
