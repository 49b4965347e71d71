@import "stet/look";

@palette { color: #0d8577; gray: cool }

/* Each condition has one color, on the cards, the map and the lists alike. */
:root {
  --live: light-dark(#08786a, #3ee6c1);
  --cut-off: light-dark(#6a46d1, #b7a2ff);
  --no-fuel: light-dark(#a85400, #ffb84d);
  --damaged: light-dark(#c22f47, #ff7d8c);
  --night: #0b1a26;
  --desk: light-dark(#f1f4f6, #0a0f14);
  --radius: 8px;
}

[data-condition="live"] { --tone: var(--live) }
[data-condition="cut_off"] { --tone: var(--cut-off) }
[data-condition="no_fuel"] { --tone: var(--no-fuel) }
[data-condition="damaged"] { --tone: var(--damaged) }

html, body { background: var(--desk); font-variant-numeric: tabular-nums; overflow-wrap: break-word }

.top-bar {
  display: flex;
  align-items: center;
  gap: 0.375rem;
  padding: 0.625rem 1.5rem;
  background: var(--night);
}
.top-bar h1 {
  display: flex;
  align-items: center;
  gap: 0.625rem;
  margin: 0 auto 0 0;
  font-size: 1.0625rem;
  line-height: 1.15;
}
.top-bar h1 svg { flex: none; width: 1.5rem; height: 1.5rem; color: var(--live) }

.example-notice {
  margin: 0;
  padding: 0.375rem 1.5rem;
  font-size: 0.8125rem;
  background: color-mix(in srgb, var(--live) 12%, var(--desk));
}

.desk {
  display: grid;
  grid-template-columns: minmax(0, 1fr) 24rem;
  align-items: start;
  gap: 1.5rem;
  max-width: 110rem;
  margin: auto;
  padding: 1.25rem 1.5rem;
}
.workspace { display: grid; grid-template-columns: minmax(0, 1fr); gap: 1rem }

/* On a narrow screen the ranking is below everything else, so a button leads to it. */
.to-ranking { width: 100%; border: 1px solid var(--border); background: var(--card) }
@media (width >= 70rem) {
  .to-ranking { display: none }
}

.panel {
  padding: 0.875rem 1rem;
  border: 1px solid var(--border);
  border-radius: 12px;
  background: var(--card);
  overflow-wrap: anywhere;
}
.panel h2 { margin: 0; font-size: 1rem }
.hint { margin: 0; font-size: 0.8125rem; color: var(--muted-foreground) }

button.remove { margin-right: auto; color: var(--damaged) }

dialog.help { width: 38rem }
dialog.help h2 { outline: none }

.condition {
  display: inline-flex;
  align-items: center;
  gap: 0.3125rem;
  font-size: 0.75rem;
  font-weight: 600;
  white-space: nowrap;
  color: var(--tone);
}
.condition::before { content: ""; width: 0.5rem; height: 0.5rem; border-radius: 50%; background: var(--tone) }

/* The ranking's buttons are on the right, so toasts keep to the left. */
.toasts { --toasts-inset: auto auto 1rem 1rem }

@media (width < 70rem) {
  .desk { grid-template-columns: minmax(0, 1fr); padding: 1rem }
  .top-bar { padding-inline: 1rem }
}

@media (width < 44rem) {
  .top-bar { gap: 0 }
  .top-bar h1 { font-size: 0.875rem }
  .example-notice { padding-inline: 1rem }
}
