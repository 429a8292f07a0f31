.step { display: grid; gap: 0.5rem; margin-bottom: 0.4rem; counter-increment: step }
.step p, .warning { margin: 0; font-size: 0.9rem; color: var(--muted-foreground) }
h3 { display: flex; align-items: center; gap: 0.5rem; margin: 0; font-size: 1.05rem }

h3::before {
  content: counter(step);
  width: 1.4rem;
  border: 1px solid currentColor;
  border-radius: 50%;
  font-size: 0.8rem;
  line-height: calc(1.4rem - 2px);
  text-align: center;
}

.done h3::before { content: "✓"; border-color: transparent; background: var(--primary); color: var(--primary-foreground) }
.step .reading { font: 600 1.25rem var(--font-heading) }
.done .reading { color: var(--yours-text) }
.dial { display: flex; align-items: center; gap: 0.6rem }
.dial :global(input) { flex: 1; min-width: 0 }
.edge-place { display: flex; align-items: center; justify-content: space-between; gap: 0.6rem; font-size: 0.9rem }
.edge-place select { width: auto }
.choices { display: flex; gap: 0.5rem }
.choices button { flex: 1; flex-direction: column; gap: 0; height: auto; padding: 0.4rem 0; line-height: 1.2 }
.choices b { font-size: 1.2rem }
.choices small { color: inherit }
.choices [aria-pressed="true"] { border-color: var(--yours); background: var(--yours); color: white }
.pair { display: flex; gap: 0.5rem }
.pair button { flex: 1 }
