text {
  text-anchor: middle;
  dominant-baseline: central;
  font-size: 17px;
  font-weight: 700;
  fill: var(--ink);
}

.foot { fill: var(--weight); stroke: var(--ink); stroke-width: 2 }
.badge { fill: #40596b; stroke: white; stroke-width: 2.5 }
.picked .badge { fill: var(--yours) }
.letter { fill: white; font-size: 20px }
.delay rect { fill: var(--weight) }
.delay text { font-size: 15px }
.time rect { fill: var(--ink); opacity: 0.88 }
.first rect { fill: var(--wind); stroke: white; stroke-width: 2; opacity: 1 }
.time text { fill: white }
.arrival rect { fill: var(--clue); opacity: 1 }
.arrival text { fill: var(--ink) }
.ripple { fill: none; stroke: white; stroke-width: 2; opacity: 0 }

@media (prefers-reduced-motion: no-preference) {
  .ripple { animation: ripple 0.9s ease-out }
}

@keyframes ripple {
  from { opacity: 1 }
  to { transform: scale(5); stroke-width: 0.3 }
}
