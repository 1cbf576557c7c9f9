.tag rect { fill: var(--part) }
.tag text { fill: var(--ink); font-size: 18px; font-weight: 700; text-anchor: middle }

.target { stroke-width: 28; outline: none; pointer-events: none }
.target:focus-visible { stroke: rgb(29 95 180 / 0.5) }

.cast { display: flex; align-items: flex-end; justify-content: center; gap: 0.6rem }
.cast.reversed { flex-direction: row-reverse }
.cast > .mount { flex: 2 1 0; min-width: 0 }
:global(.duet) .cast > .mount { border-color: var(--seat) }

.wings { display: flex; align-items: center; gap: 0.5rem; margin-top: 0.6rem }
.prompter { position: relative; flex: 1 }

/* Its height is fixed, so that what it says can't move a paper under the pen. */
.advice {
  display: grid;
  place-items: center;
  height: 2.8rem;
  margin: 0;
  padding: 0 0.4rem;
  border-radius: 0.9rem;
  color: #5c556a;
  background: var(--paper);
  line-height: 1.15;
  text-align: center;
}

.picking :global(.paper) { cursor: pointer }
.advice.urgent { color: var(--paper); background: var(--ink); font-weight: 700 }

/* On a short phone, the paper leaves room for what's under it, down to Say it. */
@media (orientation: portrait) {
  .cast > .mount { max-width: max(100svh - 22rem, 16rem) }
}

/* On a low window, the paper leaves room for the words under it. Two faces are half again as wide. */
@media (orientation: landscape) {
  .cast { --tallest: calc(100svh - 5rem); max-width: var(--tallest); margin-inline: auto }
  :global(.duet) .cast { max-width: calc(1.5 * var(--tallest)) }
}

/* In one column, Say it takes that room, so the words go beside the faces. */
@media (orientation: landscape) and (max-width: 44rem) and (max-height: 35rem) {
  .stage, :global(.duet) .stage {
    display: flex;
    justify-content: center;
    gap: 0.8rem;
    margin-inline: calc(50% - 50vw + 1.5rem);
  }

  .cast { flex: 1; margin: 0 }
  .wings { flex: 0 0 9.5rem; flex-direction: column; align-items: stretch; justify-content: end }
  .prompter { flex: none }
  .advice { height: 5.6rem }
}
