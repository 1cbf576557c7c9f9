.controls { gap: 0.7rem; margin-top: 0.5rem }

.say { flex: 1; min-height: 3.8rem; border-width: 3px; border-radius: 1.3rem }
.say:enabled { color: white; background: #d62f4b; font-size: 1.6rem }
.say:hover:enabled { background: #b92440 }

p { margin: 0; font-weight: 700; text-align: center }
