.other-face {
  flex: 1 1 0;
  flex-direction: column;
  gap: 0;
  min-width: 0;
  height: auto;
  padding: 0 0 0.3rem;
  border: 3px solid var(--seat);
  border-radius: 1.2rem;
  white-space: normal;
}

.other-face > svg { width: 100%; height: auto; pointer-events: none }
.other-face > span { display: flex; align-items: center; gap: 0.3rem }
.other-face > strong { color: #b92440; font-size: 0.8rem }
