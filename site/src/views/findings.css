.findings :global(tr) { --row-background: var(--card) }
.kind, .worst { font-weight: 600; color: var(--tone) }
.worst { font-variant-numeric: tabular-nums }
button.link { color: var(--foreground); text-align: start }
small { display: block; line-height: 1.1; color: var(--muted-foreground) }
.findings :global(:is(td, th)) { height: auto; padding-block: 0.3rem }

.setting { display: flex; align-items: center; gap: 0.5rem; font-weight: 400; color: var(--muted-foreground) }
.setting select { width: auto; min-height: 0; padding-block: 0.2rem }
.coverage { margin: 0.6rem 0 0; font-size: 0.85rem; color: var(--muted-foreground) }

/* "At worst" says what kind a finding is too, so a phone can do without that column. */
@media (max-width: 600px) {
  .findings :global(tr > :first-child) { display: none }
}
