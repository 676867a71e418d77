.sheet :global(dl) { display: block; columns: 18rem; column-gap: 2rem }
.sheet :global(dl > *) { break-inside: avoid }
