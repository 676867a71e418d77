.outcome {
  display: grid;
  align-content: center;
  min-height: 5rem;
  padding: 0.5rem 0.8rem;
  border-radius: var(--radius);
  background: var(--muted);
}

p { margin: 0; font-weight: 600; color: var(--tone) }
