header {
  display: flex;
  flex-wrap: wrap;
  align-items: center;
  gap: 0.5rem 1rem;
  padding: 0.6rem 1rem;
  background: var(--card);
  border-bottom: 1px solid var(--border);
}

h1 {
  display: flex;
  align-items: center;
  gap: 0.5rem;
  margin: 0;
  font-size: 1.1rem;
}

h1 :global(svg) { color: var(--primary-text); font-size: 1.3em }

.verdict {
  display: flex;
  align-items: center;
  gap: 0.4rem;
  margin: 0;
  padding: 0.3rem 0.8rem;
  border-radius: 1rem;
  font-weight: 600;
  color: var(--overshoot);
  background: color-mix(in oklab, currentColor 12%, transparent);
}

.verdict[data-verdict="passes"] { color: var(--passes) }

.made-up { margin: 0 0 0 -0.5rem; font-weight: 600; color: var(--unused) }
/* Allowances take a line under the verdict, which they share with the note. */
.terms { display: contents }
.terms:has(.allowances) { display: flex; flex: 100%; flex-wrap: wrap; gap: 0.25rem 1rem; order: 1 }
.allowances { margin: 0; font-size: 0.85rem; line-height: 1.2; font-weight: 600 }

/* This takes the row's spare room, so that the tables don't jump when a map starts to pass. */
.beyond { flex: 1 1 14rem; margin: 0; font-size: 0.85rem; line-height: 1.2; color: var(--unused) }
.closed { font-weight: 600; color: var(--overshoot) }

/* The verdict stays in view wherever there's room for it. */
@media (min-width: 1151px) {
  header { position: sticky; top: 0; z-index: 10 }
}
