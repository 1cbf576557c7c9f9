.crayon { width: 2.6rem; padding: 0; border-radius: 50% }
.crayons > :global(:last-child) { margin-inline-start: auto }
strong { flex: 1 1 0; line-height: 1.1 }
.swatch { width: 0.8rem; height: 0.8rem; border-radius: 50%; background: var(--part) }

@media (orientation: portrait), (max-width: 54rem) {
  .crayon { flex: 0 1 2.6rem }
  .crayons, .labels { flex-wrap: nowrap }
  strong { white-space: normal }
  .labels button { gap: 0.25rem; padding-inline: 0.45rem }
}
