form { max-width: none; --code-max-height: 17rem }
.settings { display: flex; flex-wrap: wrap; align-items: end; justify-content: space-between; gap: 1rem }
.unit { display: grid; gap: 0.25rem; margin-inline-end: auto }
.alert { margin: 0 }
.rounding { margin: 0; color: var(--muted-foreground) }
figure { min-width: 0; margin: 0; overflow: hidden; border: 1px solid var(--border); border-radius: var(--radius) }
figcaption { margin: 0; padding: 0.4rem 0.8rem; background: var(--muted) }
