.readout { display: flex; flex-wrap: wrap; gap: 0 1.1rem; margin: 0; font-variant-numeric: tabular-nums }
strong { color: var(--tone) }
.key::before { content: ""; display: inline-block; width: 1.2rem; margin-right: 0.4rem; vertical-align: middle }
.key.limit::before { border-top: 2px solid var(--primary-text) }
.key.allowed::before { border-top: 2px solid var(--foreground) }
.key.ceiling::before { border-top: 2px dashed var(--foreground) }

.charts { display: grid; grid-template-columns: repeat(auto-fit, minmax(min(20rem, 100%), 1fr)); gap: 0.5rem }
figure { margin: 0 }
figcaption { margin: 0; font-size: 0.85rem; text-align: center; color: var(--muted-foreground) }

svg { display: block; width: 100%; font-size: 11px; overflow: visible }
text { fill: var(--muted-foreground) }
circle { fill: var(--primary-text) }
.rule { stroke: var(--border) }
.probe { stroke: var(--foreground); stroke-opacity: 0.5 }
.over { fill: var(--overshoot-area) }
path.limit { fill: none; stroke: var(--primary-text); stroke-width: 1.75; stroke-linejoin: round }
path.ceiling { fill: none; stroke: var(--foreground); stroke-width: 1.1; stroke-dasharray: 4 2.5 }
path.allowed { fill: none; stroke: var(--foreground); stroke-width: 1.1 }
