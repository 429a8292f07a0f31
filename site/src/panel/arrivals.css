.arrivals :global(table) { width: 100%; font-size: 0.85rem }
.arrivals :global(:is(th, td)) { height: auto; padding: 0.1rem 0.4rem }
