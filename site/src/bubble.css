.guides line { stroke: #dde8f3; stroke-width: 2 }
.guides text { fill: #6a7890; font-size: 18px }

.corner circle { fill: var(--ink) }
.corner text { fill: white; font-size: 17px; font-weight: 700; text-anchor: middle }

.bead { fill: var(--wall); stroke: var(--ink); stroke-width: 4 }

@media (max-width: 38rem) {
  .guides text { font-size: 26px }
  .corner > * { scale: 1.4 }
}
