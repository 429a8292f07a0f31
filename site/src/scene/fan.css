.rim { fill: none; stroke: var(--shape); stroke-width: 5; stroke-linecap: round; stroke-dasharray: 0 10 }
.wedge { fill: #d5b3ff; opacity: 0.75 }
