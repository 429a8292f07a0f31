path, circle { fill: none; stroke-linecap: round; stroke-linejoin: round; pointer-events: none }
.casing { stroke: var(--ink); stroke-width: 8 }
.core { stroke: var(--clue); stroke-width: 4 }
.string .casing { stroke: white; stroke-width: 10 }
.string .core { stroke: var(--string); stroke-width: 6 }
.witness .core { stroke: white }
.knot-line .casing { stroke-width: 11 }
.knot-line .core { stroke-width: 8 }
.knot circle { fill: var(--clue); stroke: var(--ink); stroke-width: 2 }
