.subtitle {
  position: absolute;
  inset: 0;
  display: flex;
  flex-wrap: wrap;
  align-content: center;
  justify-content: center;
  margin: 0;
  padding: 0 1em 0 0.3em;
  border: 2px solid var(--seat);
  border-radius: 0.9rem;
  background: var(--paper);
  font-size: 1.3rem;
  font-weight: 800;
  line-height: 1.25;
}

span { padding: 0 0.22em; border-radius: 0.5em; color: var(--vowel) }
.lit { color: white; background: var(--vowel) }

/* With no width of its own, it never wraps onto a line by itself. */
b { width: 0 }

@media (orientation: portrait), (max-width: 54rem) {
  .subtitle { font-size: 0.95rem }
}
