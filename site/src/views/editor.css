footer {
  display: flex;
  flex-wrap: wrap;
  justify-content: space-between;
  gap: 0.2rem 1rem;
  min-height: 1.5rem;
}

p { margin: 0 }
.refusal { font-weight: 600; color: var(--overshoot) }
.hint, .key { color: var(--muted-foreground) }
.key { display: flex; align-items: center; gap: 0.4rem; font-size: 0.85rem }
.diamond { width: 8px; height: 8px; rotate: 45deg; background: var(--overshoot-fill) }

.fold {
  margin-left: 0.6rem;
  border: 5px solid var(--unused-fill);
  border-bottom-color: transparent;
  border-left-color: transparent;
}
