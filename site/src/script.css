.script { flex-wrap: nowrap; gap: 0.8rem; margin-top: 0.8rem }
.script h2 { margin: 0; white-space: nowrap }

.cards { display: grid; flex: 1; grid-template-columns: repeat(6, minmax(0, 1fr)); gap: 0.35rem }
.line-card { gap: 0.1rem; height: 3.7rem; min-width: 0; padding: 0.15rem; border: 3px solid var(--seat) }
.line-card[data-seat="1"] { flex-direction: row-reverse }
.line-card.on-stage { box-shadow: 0 0 0 2px var(--paper), 0 0 0 5px #d62f4b }

.squiggle { flex: 1; min-width: 0; height: 100% }
.squiggle path { stroke: currentColor; stroke-width: 36 }

.edits { flex-wrap: nowrap; gap: 0.3rem }
.edits button { flex-direction: column; gap: 0.1rem; height: 3.4rem; padding: 0 0.45rem }

.play-all { min-height: 3.4rem; border-width: 3px; font-size: 1.15rem }
.play-all:enabled { color: white; background: #d62f4b }
.play-all:hover:enabled { background: #b92440 }

@media (orientation: portrait), (max-width: 54rem) {
  .script { flex-wrap: wrap; gap: 0.6rem }
  .cards, .edits { flex-basis: 100% }
  .script h2, .play-all { order: -1 }
  .play-all { min-height: 3rem; margin-inline-start: auto }
  .line-card, .line-card[data-seat="1"] { flex-direction: column; height: 4.2rem }
  .squiggle { width: 100%; min-height: 0 }
  .edits button { flex: 1; padding: 0 0.2rem; font-size: 0.75rem; line-height: 1; white-space: normal }
}
