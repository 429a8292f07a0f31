.timeline { display: flex; align-items: center; gap: 0.9rem; padding: 0.35rem 1rem; background: var(--ink); color: white }
.timeline button { flex: none; border: 0; border-radius: 50%; background: #ffffff22; color: white }
.timeline button:hover { background: #ffffff40 }
.clock { width: 3.4rem; margin: 0; text-align: right; font-weight: 700; font-variant-numeric: tabular-nums }

/* The slider overhangs the track by half a thumb, so that the thumb lines up with the marks. */
.track { position: relative; flex: 1; height: 3.6rem; margin-inline: 0.4rem }

.track :global(input) {
  position: absolute;
  inset: 0 -8px;
  width: calc(100% + 16px);
  max-width: none;
  height: 100%;
  margin: 0;
  cursor: ew-resize;
}

.mark {
  position: absolute;
  bottom: 0;
  width: 1.2rem;
  border-radius: 50%;
  translate: -50%;
  background: var(--weight);
  box-shadow: 0 0 0 1px var(--ink);
  color: var(--ink);
  font-size: 0.75rem;
  font-weight: 700;
  line-height: 1.2rem;
  text-align: center;
  opacity: 0.45;
  pointer-events: none;
}

.mark::after { content: ""; position: absolute; left: 50%; bottom: 100%; height: 0.6rem; border-left: 1px solid var(--weight) }
.mark.raised { top: 0; bottom: auto }
.mark.raised::after { top: 100% }
.mark.passed { opacity: 1 }
.lettered { --weight: #b9cbd6; border-radius: 5px }
