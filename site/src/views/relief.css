svg { display: block; width: 100%; max-width: 52rem; margin: auto; font-size: 11px; cursor: grab; touch-action: pan-y; user-select: none }
text { fill: var(--muted-foreground); text-anchor: middle }
circle { fill: none; stroke: var(--foreground); stroke-width: 1.5 }

.floor { fill: var(--muted); stroke: var(--border) }
.post { stroke: var(--muted-foreground); stroke-dasharray: 2 3 }

.facet {
  fill: color-mix(in oklab, var(--heat-color) calc(18% + var(--height) * 0.85%), var(--card));
  stroke: var(--card);
  stroke-opacity: 0.45;
  stroke-width: 0.6;
}

.untested { fill: url(#hatching) }
.unused { fill: var(--unused-area); fill-opacity: 0.9 }
.over { fill: var(--overshoot-area) }
.net { fill: none; stroke: var(--foreground); stroke-opacity: 0.6; stroke-width: 0.7 }

label { display: flex; align-items: center; justify-content: center; gap: 0.6rem; font: inherit; color: inherit }
input { width: 9rem; height: 1rem; min-height: 0 }
