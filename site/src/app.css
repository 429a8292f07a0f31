.game { display: grid; grid-template-rows: auto minmax(0, 1fr); height: 100dvh; min-height: 30rem }

header {
  display: flex;
  align-items: center;
  gap: 0.75rem;
  min-height: 3.25rem;
  padding: 0 1rem;
  border-bottom: 1px solid var(--border);
}

h1 { display: flex; align-items: center; gap: 0.5rem; margin: 0 auto 0 0; font-size: 1.3rem; font-weight: 600 }
main { display: grid; grid-template: minmax(0, 1fr) / minmax(0, 1fr) 24rem }
.stage { display: grid; grid-template-rows: minmax(0, 1fr) auto }

@media (width < 900px) and (orientation: portrait), (width < 640px) {
  .game { display: block; height: auto }
  h1 { font-size: 1.05rem }
  main { display: block }
  .stage { grid-template-rows: 80vw auto }
}
