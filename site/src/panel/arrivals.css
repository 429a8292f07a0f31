.arrivals :global(table) { width: 100%; font-size: 0.85rem }
.arrivals :global(:is(th, td)) { height: auto; padding: 0.1rem 0.4rem }

/* Beside the hill, a small phone's panel is narrower than any upright screen. */
@media (width < 640px) and (height <= 360px) {
  .arrivals :global(table) { font-size: 0.8rem }
  .arrivals :global(:is(th, td)) { padding-inline: 0.05rem }
}
