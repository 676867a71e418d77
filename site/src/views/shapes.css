.overshoot { fill: var(--overshoot); stroke: var(--card) }
line { stroke: var(--untested); stroke-opacity: 0.4; stroke-width: 1.5 }
