.overshoot { fill: var(--overshoot-fill); stroke: var(--card) }
line { stroke: var(--untested); stroke-opacity: 0.4; stroke-width: 1.5 }
