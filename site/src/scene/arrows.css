.halo { stroke: white; stroke-width: 5; stroke-linejoin: round; fill: white }
.body { fill: var(--tone) }
.edge-halo { stroke: white; stroke-width: 5; opacity: 0.7 }
.edge { stroke: var(--tone); stroke-width: 3; stroke-dasharray: 14 9 }
