.controls { gap: 0.7rem; margin-top: 0.5rem }

.say { flex: 1; min-height: 3.8rem; border-width: 3px; border-radius: 1.3rem }
.say:enabled { color: white; background: #d62f4b; font-size: 1.6rem }
.say:hover:enabled { background: #b92440 }

p { margin: 0; font-weight: 700; text-align: center }

/* In one column, the button stays in reach while the face is in view. */
@media (orientation: portrait), (max-width: 44rem) {
  .controls {
    position: sticky;
    bottom: 0;
    margin: 0 -0.4rem;
    padding: 0.4rem 0.4rem 0.6rem;
    background: var(--wall);
  }

  .say { min-height: 3rem }
  .say:enabled { font-size: 1.2rem }
}
