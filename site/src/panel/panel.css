.panel { display: flex; flex-direction: column; gap: 1rem; padding: 1.25rem 1.5rem; overflow-y: auto; counter-reset: step }
p { margin: 0 }
.panel > :global(*) { flex: none }
.panel:focus { outline: none }
.panel :global(h2) { font-size: 1.9rem; font-weight: 600; line-height: 1.15 }
.lesson { font-size: 1.1rem; line-height: 1.5 }

.plan { display: grid; gap: 0.4rem; margin: 0; padding-left: 1.3rem }
.count { font: 600 1.6rem var(--font-heading); color: var(--primary-text) }
.panel :global(button.primary) { min-height: 2.9rem; font-size: 1.05rem }

.panel :global(.eyebrow) {
  font-size: 0.75rem;
  font-weight: 600;
  letter-spacing: 0.09em;
  text-transform: uppercase;
  color: var(--muted-foreground);
}

.delays { margin-top: auto; padding: 0.7rem 0.9rem; border-radius: var(--radius); background: #2a5c48; color: white }
.delays p { margin-bottom: 0.4rem; font-size: 0.8rem }
.delays ul { display: flex; justify-content: space-between; margin: 0; padding: 0; list-style: none }
.delays li { display: flex; align-items: end; gap: 0.3rem; margin: 0; font-size: 0.8rem; line-height: 1.3 }
.delays svg { width: 2.1rem }
.delays b { display: block; font-size: 0.95rem; color: var(--weight) }
