.tools {
  display: flex;
  flex-wrap: wrap;
  align-items: center;
  gap: 0.35rem;
  min-height: 2.2rem;
  margin-bottom: 0.4rem;
}

.tools :global(.shortcut) { margin-inline-end: -0.25rem }
button { padding-inline: 0.55rem }
.group { margin: 0 0.15rem 0 0.7rem; font-size: 0.85rem; color: var(--muted-foreground) }
p { margin: 0; color: var(--muted-foreground) }

@media (max-width: 600px) {
  .tools :global(.shortcut) { display: none }
}
