.tag rect { fill: var(--part) }
.tag text { fill: var(--ink); font-size: 18px; font-weight: 700; text-anchor: middle }

.target { stroke-width: 28; outline: none; pointer-events: none }
.target:focus-visible { stroke: rgb(29 95 180 / 0.5) }

.advice {
  position: absolute;
  inset: auto 0 0;
  margin: 0;
  padding: 0.35rem;
  border-radius: 0 0 0.9rem 0.9rem;
  color: #5c556a;
  background: rgb(255 253 247 / 0.8);
  text-align: center;
  pointer-events: none;
}

.picking :global(.paper) { cursor: pointer }
.picking .advice { color: var(--paper); background: rgb(47 42 61 / 0.85); font-weight: 700 }
