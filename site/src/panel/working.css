.outcome p { margin: 0 0 0.2rem; line-height: 1.4 }
.true { color: var(--wind-text) }
