form { max-width: none; --code-max-height: 17rem }
.settings { display: flex; flex-wrap: wrap; align-items: end; justify-content: space-between; gap: 1rem }
.rounding { margin: 0; color: var(--muted-foreground) }
