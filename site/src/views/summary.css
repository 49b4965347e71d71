.summary {
  display: grid;
  grid-template-columns: repeat(4, minmax(0, 1fr));
  gap: 1rem;
  margin: 0;
}
.summary > div { padding-left: 0.875rem; border-left: 3px solid var(--border) }
.summary > div:first-child { border-color: var(--live) }
.summary > .is-waiting { border-color: var(--cut-off); --figure: var(--cut-off) }
.summary > .is-urgent { border-color: var(--no-fuel); --figure: var(--no-fuel) }

dt { font-size: 0.8125rem; font-weight: 600 }
dd { margin: 0; font-size: 0.8125rem; color: var(--muted-foreground) }
.figure {
  font-size: clamp(1.25rem, 2.1vw, 1.875rem);
  font-weight: 700;
  line-height: 1.2;
  letter-spacing: -0.02em;
  color: var(--figure, var(--foreground));
}

@media (width < 44rem) {
  .summary { grid-template-columns: repeat(2, minmax(0, 1fr)) }
}
