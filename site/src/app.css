.game { display: grid; grid-template-rows: auto minmax(0, 1fr); height: 100dvh; min-height: 300px }

header {
  display: flex;
  align-items: center;
  gap: 0.75rem;
  min-height: 3.25rem;
  padding: 0 1rem;
  border-bottom: 1px solid var(--border);
}

h1 { display: flex; align-items: center; gap: 0.5rem; margin: 0 auto 0 0; font-size: 1.3rem; font-weight: 600 }
.progress { display: flex; gap: 0.3rem; margin: 0; padding: 0; list-style: none }
.progress li { width: 2.3rem; margin: 0; border: 1px solid var(--border); border-radius: 1rem; font-size: 0.8rem; font-weight: 600; line-height: 1.5rem; text-align: center }
.progress .scored { border-color: transparent; background: var(--primary); color: var(--primary-foreground) }
.progress [aria-current] { outline: 2px solid var(--primary-text); outline-offset: 1px }
.total { margin: 0; white-space: nowrap }
main { display: grid; grid-template: minmax(0, 1fr) / minmax(0, 1fr) clamp(21rem, 30vw, 24rem) }
.stage { display: grid; grid-template-rows: minmax(0, 1fr) auto }

@media (width < 900px) and (orientation: portrait), (width < 640px) {
  h1 { font-size: 1.05rem }
  .progress { display: none }
}

/* A small phone on its side has the panel beside the hill, as a larger screen does. */
@media (width < 640px) {
  main { grid-template-columns: minmax(0, 1fr) 280px }
}

/* A finger on the hill draws, so the header and the clock have to fit too, for it to scroll by. */
@media (width < 900px) and (orientation: portrait), (width < 640px) and (height > 360px), (width < 560px) {
  .game { display: block; height: auto }
  main { display: block }
  .stage { grid-template-rows: min(80vw, max(100svh - 6.75rem, 170px)) auto }
}
