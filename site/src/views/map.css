.map, .map :global(.zoomable-frame) { border: 0; background: none }
.network { display: block; width: 100%; max-height: 75vh }

.trunk { stroke: var(--live); stroke-width: 5; stroke-linecap: round }
.trunk-name { font-size: 10px; letter-spacing: 0.18em; text-anchor: middle; fill: var(--live) }

.wire path { fill: none; stroke: #46596a; stroke-width: 1.75; stroke-linecap: round; transition: stroke 0.4s }
.wire.is-lit path { stroke: #1d8f7c; stroke-width: 2.25 }
.wire.is-lit .pulse { stroke: #b9fff0; stroke-width: 3.5; stroke-dasharray: 0.1 36 }
.wire.is-cut path { stroke: var(--damaged); stroke-dasharray: 3 6 }
.wire.is-cut .cross { stroke-width: 3; stroke-dasharray: none }

.tower { color: var(--tone); cursor: pointer; outline: none }
.target { fill: transparent }
.tower:is(:hover, :focus-visible) .disc { stroke: white; stroke-width: 3 }
.tower.is-fading { --tone: var(--no-fuel) }
.disc { fill: var(--night); stroke: var(--tone); stroke-width: 2; transition: fill 0.4s, stroke 0.4s }
.glow { fill: var(--tone); opacity: 0.2 }
.tower[data-condition="live"] { color: var(--night) }
.tower[data-condition="live"] .disc { fill: var(--live); stroke-width: 3 }

/* An outline in the background's color keeps words readable where a link passes behind them. */
.tower text { text-anchor: middle; stroke: var(--night); stroke-width: 4; stroke-linejoin: round; paint-order: stroke }
.name { font-size: 13px; font-weight: 600; fill: #eef5f8 }
.caption { font-size: 11px; fill: var(--tone) }

@media (width < 600px), (height < 500px) {
  .network { height: 26rem }
}

@media (prefers-reduced-motion: no-preference) {
  .pulse { animation: flow 1.4s linear infinite }
}
@keyframes flow { to { stroke-dashoffset: -36.1 } }
