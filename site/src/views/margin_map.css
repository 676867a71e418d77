svg { display: block; width: 100%; max-width: 52rem; margin: auto; font-size: 11px; user-select: none }
.target { fill: transparent; cursor: crosshair }

.under { fill: var(--under-fill) }
.close { fill: var(--close-fill) }
.unused { fill: var(--unused-area) }
.over { fill: var(--overshoot-area) }

.limit-lines, .ceiling-lines, .crosshair, .selected { fill: none; stroke: var(--foreground) }
.limit-lines { stroke-opacity: 0.22 }
.ceiling-lines { stroke-opacity: 0.4; stroke-dasharray: 1.5 3.5 }
.crosshair { stroke-opacity: 0.75 }
.selected { stroke-width: 1.5 }
