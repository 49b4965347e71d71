.situation { display: grid; grid-template-columns: repeat(2, minmax(0, 1fr)); align-items: start; gap: 1rem }
.night { grid-column: 1 / -1; padding: 0.75rem; border-radius: 14px; background: var(--night) }
.night.is-forecast { outline: 2px dashed var(--no-fuel); outline-offset: -6px }

@media (width < 44rem) {
  .situation { grid-template-columns: minmax(0, 1fr) }
}
