.shadow { fill: #0c2a1d; opacity: 0.25 }
.tower { fill: #e9f0ee }
.tower-shade { fill: #a9bcb9 }
.blade { fill: #dbe6e3; stroke: #18302a; stroke-opacity: 0.3; stroke-width: 0.8 }
.tip { fill: var(--weight) }
.hub { fill: var(--weight); stroke: #18302a; stroke-opacity: 0.5 }
.disc { fill: white; opacity: 0 }

text {
  text-anchor: middle;
  dominant-baseline: central;
  font-size: 16px;
  font-weight: 700;
  fill: var(--ink);
}

.foot { fill: var(--weight); stroke: var(--ink); stroke-width: 2 }
.delay rect { fill: var(--weight) }

@media (width < 700px) {
  .labels { transform: scale(1.55) }
}
