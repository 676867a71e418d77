.ceiling text { fill: var(--muted-foreground) }
.title { font-weight: 600 }

.handle { touch-action: none }
.handle.charge { cursor: ew-resize }
.handle.temperature { cursor: ns-resize }
.handle rect { fill: var(--muted); stroke: var(--border) }
.handle text { fill: var(--foreground); text-anchor: middle }
.handle:hover rect, .held rect { fill: var(--primary); stroke: none }
.handle:hover text, .held text { fill: var(--primary-foreground) }
