.timeline {
  --idle: #5f86a3;
  --planned: #2bbf9f;
  margin-top: 0.25rem;
  padding: 0.625rem 0.5rem 0;
  border-top: 1px solid #203445;
}
.timeline header { display: flex; flex-wrap: wrap; align-items: center; gap: 0.25rem 0.75rem }
.timeline h2 { margin: 0; font-size: 0.9375rem; line-height: 2rem }

.futures { display: flex; flex-wrap: wrap; gap: 0.25rem; margin-left: auto }
.future::before { content: ""; width: 0.625rem; height: 0.625rem; border-radius: 2px; background: var(--idle) }
.future.with-plan::before { background: var(--planned) }

/* An invisible slider lies over the bars, which gives them dragging and the arrow keys. */
.chart { position: relative; margin-top: 0.625rem; border-radius: 2px }
.chart svg { display: block; width: 100%; height: 5rem; overflow: visible; scale: 1 -1 }
.chart input { position: absolute; inset: 0; width: 100%; height: 100%; margin: 0; opacity: 0; cursor: ew-resize }
.chart:has(:focus-visible) { outline: 2px solid var(--live); outline-offset: 4px }

.everyone { fill: #15293a }
.planned { fill: var(--planned) }
.idle { fill: var(--idle) }
.cursor { fill: none; stroke: white; stroke-width: 2; vector-effect: non-scaling-stroke }

.ticks { display: flex; margin-top: 0.25rem; font-size: 0.75rem; color: var(--muted-foreground) }
.ticks > span { flex: 1 }
