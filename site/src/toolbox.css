.crayons { flex-wrap: nowrap }
.crayon { flex: 0 1 2.6rem; padding: 0; border-radius: 50% }
.crayon + :not(.crayon) { margin-inline-start: auto }
strong { flex: 1 1 0; line-height: 1.1 }
.swatch { width: 0.8rem; height: 0.8rem; border-radius: 50%; background: var(--part) }

@media (orientation: portrait), (max-width: 54rem) {
  .labels { flex-wrap: nowrap }
  strong { white-space: normal }
  .labels button { gap: 0.25rem; padding-inline: 0.45rem }

  /* The look's text is bigger on a touch screen, where this row would then be wider than a phone. */
  strong, .labels button { font-size: 0.875rem }
}
