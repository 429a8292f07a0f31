.final { margin: 0 }
.final b { font: 600 2.4rem / 1 var(--font-heading); color: var(--primary-text) }
.legs { display: grid; gap: 2px; margin: 0 -0.5rem; padding: 0; list-style: none }
.legs li { margin: 0 }
.legs button { display: flex; align-items: center; gap: 0.75rem; width: 100%; padding: 0.35rem 0.5rem; border-radius: var(--radius); text-align: left }
.legs button:is(:hover, [aria-current="true"]) { background: color-mix(in srgb, currentColor 8%, transparent) }
.legs span { flex: 1; line-height: 1.3 }
.legs small { display: block; color: var(--muted-foreground) }
.legs strong { font-size: 1.15rem }
.legs svg { flex: none; width: 2.75rem; height: 2.75rem }
circle { fill: #dcebc6 }
.slice { fill: var(--shape); opacity: 0.45 }
.needle { fill: none; stroke: var(--tone); stroke-width: 2.2; stroke-linecap: round; stroke-linejoin: round }
.best { margin: -0.7rem 0 -0.4rem; font-size: 0.9rem; color: var(--muted-foreground) }
