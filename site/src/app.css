.game { display: grid; grid-template-rows: auto minmax(0, 1fr); height: 100dvh; min-height: 300px }

header {
  display: flex;
  align-items: center;
  gap: 0.75rem;
  min-height: 3.25rem;
  padding: 0 1rem;
  border-bottom: 1px solid var(--border);
}

h1 { display: flex; align-items: center; gap: 0.5rem; margin: 0 auto 0 0; font-size: 1.3rem; font-weight: 600 }
.progress { display: flex; gap: 0.3rem; margin: 0; padding: 0; list-style: none }
.progress li { width: 2.3rem; margin: 0; border: 1px solid var(--border); border-radius: 1rem; font-size: 0.8rem; font-weight: 600; line-height: 1.5rem; text-align: center }
.progress .scored { border-color: transparent; background: var(--primary); color: var(--primary-foreground) }
.progress [aria-current] { outline: 2px solid var(--primary-text); outline-offset: 1px }
.total { margin: 0; white-space: nowrap }
main { display: grid; grid-template: minmax(0, 1fr) / minmax(0, 1fr) clamp(21rem, 30vw, 24rem) }
.stage { display: grid; grid-template-rows: minmax(0, 1fr) auto }

/*
 * The layouts. Every rule of ours that depends on the screen's size is below, and in no other sheet.
 *
 * Layout     Screens, in pixels                       The panel is        The header shows
 * Wide       any but those below                      beside the hill     each hillside's points
 * Sideways   560 to 639 wide, and at most 360 high    beside it, narrow   the total alone
 * Stacked    any other under 640 wide, and any        below it            the total alone
 *            upright one under 900 wide
 *
 * The rules above are for the wide layout. Whichever a screen has, its parts can also be drawn for
 * a phone, a short phone or a small hill.
 */

/* Sideways. */
@media (560px <= width < 640px) and (height <= 360px) {
  main { grid-template-columns: minmax(0, 1fr) 280px }
  h1 { font-size: 1.05rem }
  .progress { display: none }
}

/* Stacked. The panel scrolls with the page. */
@media (width < 560px), (width < 640px) and (height > 360px), (width < 900px) and (orientation: portrait) {
  .game { display: block; height: auto }
  main { display: block }
  h1 { font-size: 1.05rem }
  .progress { display: none }
  .game :global(.panel) { overflow: visible }

  /*
   * A finger on the hill draws, so the header and the clock have to fit too, for it to scroll by.
   * They take 6.75rem: 3.25 for the header, 3.4 for a phone's clock with its padding, and 0.1 to spare.
   */
  .stage { grid-template-rows: min(80vw, max(100svh - 6.75rem, 170px)) auto }
}

/* A phone has a smaller clock and less padding, and the button that sets the wind going stays in reach. */
@media (width < 640px) {
  .game :global(.timeline) { gap: 0.5rem; padding: 0.2rem 0.6rem }
  .game :global(.timeline .track) { height: 3rem }
  .game :global(.timeline .clock) { width: 2.8rem }
  .game :global(.timeline .mark) { width: 0.95rem; font-size: 0.65rem; line-height: 0.95rem }
  .game :global(.panel) { padding: 1rem }
  .game :global(.panel .cue) { position: sticky; bottom: 0.75rem; box-shadow: 0 0 0 0.75rem var(--paper) }
}

/* A short phone has tighter arrivals. The sideways panel needs that, and a stacked one gets it too. */
@media (width < 640px) and (height <= 360px) {
  .game :global(.panel .arrivals table) { font-size: 0.8rem }
  .game :global(.panel .arrivals :is(th, td)) { padding-inline: 0.05rem }
}

/* A small hill has a smaller caption, and larger labels and clues, so that they can still be read. */
@media (width < 640px), (height < 520px) {
  .game :global(.scene .caption) { top: 0.25rem; font-size: 0.7rem }
  .game :global(.scene :is(.label, .sign)) { transform: scale(1.5) }
}
