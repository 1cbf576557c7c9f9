.script { flex-wrap: nowrap; gap: 0.8rem; margin-top: 0.5rem }
.script h2 { margin: 0; white-space: nowrap }

.cards { display: grid; flex: 1; grid-template-columns: repeat(6, minmax(0, 1fr)); gap: 0.35rem }
.line-card { height: 3.7rem; min-width: 0; padding: 0.15rem 0.2rem; border-radius: 0.6rem }
.line-card svg { width: 100%; height: 100% }
.squiggle path { stroke: currentColor; stroke-width: 30 }

.edits { flex-wrap: nowrap; gap: 0.3rem }
.edits button { flex-direction: column; gap: 0.1rem; height: 3.4rem; padding: 0 0.45rem }

@media (orientation: portrait), (max-width: 54rem) {
  .script { flex-wrap: wrap; gap: 0.6rem }
  .cards, .edits { flex-basis: 100% }
  .edits button { flex: auto; min-width: 0; padding: 0 0.2rem; font-size: 0.75rem; white-space: normal }
}
