h3 { margin: 0 0 0.3rem; font-size: 1rem }
.bars { display: grid; grid-template-columns: auto 1fr 2.8rem; column-gap: 0.6rem; font-size: 0.9rem }
.truth { grid-column: 2; margin: 0; font-size: 0.8rem; font-weight: 700; text-align: center; color: var(--wind-text) }
.bar { display: grid; grid-column: 1 / -1; grid-template-columns: subgrid; align-items: center }
.bar b { text-align: right; font-variant-numeric: tabular-nums }
.delayed { --tone: #e8912d }

.track {
  position: relative;
  height: 1.6rem;
  background: linear-gradient(var(--wind-text), var(--wind-text)) center / 2px 100% no-repeat, color-mix(in srgb, currentColor 6%, transparent);
}

.track i { position: absolute; top: 0.4rem; bottom: 0.4rem; min-width: 2px; border-radius: 2px; background: var(--tone) }
.moral { margin: 0.6rem 0 0; font-size: 0.95rem; line-height: 1.45 }
