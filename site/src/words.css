.words {
  display: flex;
  flex-wrap: wrap;
  align-items: baseline;
  align-content: center;
  justify-content: center;
  min-height: 3.6rem;
  margin: 0;
  padding: 0.2rem 1rem 0.4rem;
  font-size: 1.2rem;
  font-weight: 800;
  line-height: 1.25;
}

/* With no width of its own, it never wraps onto a line by itself. */
.mark { width: 0 }

.layers { display: grid }
.layers > * { grid-area: 1 / 1 }
.unseen { visibility: hidden }

.many { font-size: 0.9rem }
.word { padding: 0.05em 0.25em; border-radius: 0.5em; color: var(--vowel) }
.heard { color: white; background: var(--vowel); scale: 1.12 }

@media (max-width: 38rem) {
  .words { min-height: 2rem; padding-inline: 0.7rem; font-size: 0.95rem }
}
