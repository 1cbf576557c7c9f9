@import "stet/look";

@palette { color: #d62f4b; gray: warm }

:root {
  --ink: #2f2a3d;
  --paper: #fffdf7;
  --wall: #ffd966;
  --outline: 3px solid var(--ink);
  --font-sans: ui-rounded, "Chalkboard SE", "Comic Sans MS", "Comic Neue", system-ui, sans-serif;
  --font-heading: var(--font-sans);
  --font-size: 0.875rem;

  /* Everything is sized in rems, so this fits the whole theater to the window. */
  font-size: clamp(0.68rem, min(1.25vw, 1.73svh), 1.5rem);

  /* A long line's words can bring in the scroll bar, which mustn't move the paper under the pen. */
  scrollbar-gutter: stable;

  /* Scrolling goes by whole pixels, which could shave the edge off what's brought into view. */
  scroll-padding-block: 0.3rem;
  background: var(--wall);
}

.theater {
  min-height: 100dvh;
  padding: 0.9rem max(1.6rem, 50vw - 41rem) 0.7rem;
  color: var(--ink);
  background: radial-gradient(#f5c543 2px, transparent 2.5px) 0 0 / 26px 26px, var(--wall);
}

button {
  min-height: 2.6rem;
  padding-inline: 0.8rem;
  border: 2px solid var(--ink);
  border-radius: 0.9rem;
  color: var(--ink);
  background: var(--paper);
  box-shadow: 0 3px 0 var(--ink);
  font-weight: 700;
  transition: translate 80ms, box-shadow 80ms;
}

button:hover:enabled { background: #fff1c2 }
button:active:enabled { translate: 0 3px; box-shadow: none }
button:disabled { opacity: 0.45; box-shadow: none }
button:focus-visible { outline: 3px solid #1d5fb4; outline-offset: 2px }

button[aria-pressed="true"]:enabled {
  color: var(--paper);
  background: var(--ink);
  box-shadow: none;
  translate: 0 3px;
}

.theater h1 { font-size: 2rem; font-weight: 800; margin-inline-end: auto }

.theater h1 span {
  display: inline-block;
  padding: 0.05em 0.4em;
  border: var(--outline);
  border-radius: 0.7em 0.7em 0.7em 0;
  color: white;
  background: #d62f4b;
  rotate: -3deg;
}

.toasts { --toasts-inset: 4.2rem 1.6rem auto auto }

.acts {
  display: grid;
  grid-template-columns: min(44%, 33.6rem) minmax(0, 1fr);
  gap: 2.8rem;
  margin-top: 0.8rem;
}

.theater.duet { padding-inline: max(1.6rem, 50vw - 45rem) }
.duet .acts { grid-template-columns: minmax(44%, 1fr) minmax(0, 38rem) }

.act { display: flex; flex-direction: column; gap: 0.7rem; min-width: 0 }
.bar { display: flex; flex-wrap: wrap; align-items: center; gap: 0.45rem }
.bar h2 { margin-inline-end: auto; font-size: 1.15rem; font-weight: 800 }

.step {
  display: inline-grid;
  place-items: center;
  width: 1.6em;
  height: 1.6em;
  margin-inline-end: 0.4em;
  border-radius: 50%;
  color: var(--wall);
  background: var(--ink);
}

.mount {
  position: relative;
  border: var(--outline);
  border-radius: 1.2rem;
  background: var(--paper);
  box-shadow: 5px 6px 0 rgb(47 42 61 / 0.22);
}

.paper {
  display: block;
  width: 100%;
  border-radius: inherit;
  cursor: crosshair;
  touch-action: none;
  user-select: none;
  -webkit-user-select: none;
}

.ink { fill: none; stroke-width: 8; stroke-linecap: round; stroke-linejoin: round }
.prompt { fill: #7c7588; font-size: 28px; text-anchor: middle }

/* A part has the same color on the paper as on its button. */
[data-part="mouth"] { --part: #ff7d9c }
[data-part="eye"] { --part: #58b7ff }
[data-part="brow"] { --part: #5ed37f }

/* A face has the same color round its paper as round its lines. */
[data-seat="0"] { --seat: #c05e00 }
[data-seat="1"] { --seat: #1d6fd0 }

/* A vowel has the same color in the line, in the words and in the reply. */
[data-vowel="ah"] { --vowel: #d62f4b }
[data-vowel="oh"] { --vowel: #1d6fd0 }
[data-vowel="ee"] { --vowel: #17853f }
[data-vowel="oo"] { --vowel: #8a3fd0 }
[data-vowel="eh"] { --vowel: #c05e00 }

/* One syllable's path, in the line or in the reply's tune. */
.piece { stroke: var(--vowel) }
.piece.heard { stroke-width: 20 }
.bubble { border-radius: 2rem }

/* The bubble's tail points at the face. */
.bubble::before {
  content: "";
  position: absolute;
  top: 45%;
  left: -16px;
  width: 28px;
  height: 28px;
  border: var(--outline);
  border-width: 0 0 3px 3px;
  background: inherit;
  transform: scaleX(1.7) rotate(45deg);
  clip-path: polygon(0 0, 12% 0, 100% 88%, 100% 100%, 0 100%);
  pointer-events: none;
}

/* In one column, the tools go above the face, so that it can be seen while its line is drawn. */
@media (orientation: portrait), (max-width: 44rem) {
  /* Whatever is scrolled into view has to clear the bar that Say it is on. */
  :root { font-size: clamp(0.8rem, 4.1vw, 1rem); scroll-padding: 0.3rem 0 4.5rem }

  /* In a performance, the faces may be at the top of the window. */
  .theater:has(.subtitle) .toasts { --toasts-inset: auto auto 0.3rem 0.3rem }

  .theater, .theater.duet { padding-inline: max(0.8rem, 50vw - max(13rem, 22dvh)) }
  .acts, .duet .acts { grid-template-columns: minmax(0, 1fr); gap: 0.9rem }
  .stage { order: 1 }

  /* Two faces take any room that there is beside the column. */
  .duet .stage { margin-inline: calc(50% - clamp(50%, 50vw - 1.5rem, 75%)) }

  .bar { gap: 0.45rem 0.3rem }
  .bar h2 { font-size: 1rem }
  .theater h1 { font-size: 1.05rem }
  button { padding-inline: 0.6rem }

  .bubble { border-radius: 1.4rem }
  .bubble::before { top: -16px; left: 68%; transform: scaleY(1.7) rotate(135deg) }
  .bubble.answer::before { content: none }

  /* A button that has an icon keeps its words only for screen readers. */
  .caption { position: absolute; width: 1px; height: 1px; overflow: hidden; clip-path: inset(50%) }
}
