.usage { margin: 0; color: var(--muted-foreground) }

.legend {
  display: flex;
  flex-wrap: wrap;
  justify-content: center;
  gap: 0.2rem 1rem;
  margin: 0.4rem 0 0;
  padding: 0;
  font-size: 0.85rem;
  list-style: none;
}

li { display: flex; align-items: center; gap: 0.35rem; margin: 0 }
li::before { content: ""; width: 0.9rem; height: 0.9rem; border-radius: 3px; background: var(--swatch) }
.over { --swatch: var(--overshoot-area) }
.close { --swatch: var(--close-fill) }
.under { --swatch: var(--under-fill) }
.unused { --swatch: var(--unused-area) }
.untested { --swatch: var(--hatching) }
.hint { margin: 0.3rem 0 0; font-size: 0.85rem; text-align: center; color: var(--muted-foreground) }
