.crayon { width: 2.6rem; padding: 0; border-radius: 50% }
.crayons > :global(:last-child) { margin-inline-start: auto }
strong { margin-inline-end: auto }
.swatch { width: 0.8rem; height: 0.8rem; border-radius: 50%; background: var(--part) }
