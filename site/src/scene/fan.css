.rim { fill: none; stroke: var(--shape); stroke-width: 4; stroke-linecap: round; stroke-dasharray: 0 10 }
.wedge { fill: var(--shape); opacity: 0.38 }
