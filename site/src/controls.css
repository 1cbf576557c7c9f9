/* The button stays in reach on a phone, and when a long speech pushes it down the page. */
.controls {
  position: sticky;
  bottom: 0;
  gap: 0.7rem;
  margin: 0 -0.5rem;
  padding: 0.4rem 0.5rem 0.6rem;
  background: var(--wall);
}

.say { flex: 1; min-height: 3.8rem; border-width: 3px; border-radius: 1.3rem }
.say:enabled { color: white; background: #d62f4b; font-size: 1.6rem }
.say:hover:enabled { background: #b92440 }

.say:disabled { opacity: 0.8; white-space: normal }

p { margin: 0; font-weight: 700; text-align: center }

@media (orientation: portrait), (max-width: 44rem) {
  .say { min-height: 3rem }
  .say:enabled { font-size: 1.2rem }
}
