.caption {
  position: absolute;
  top: 0.5rem;
  left: 50%;
  display: flex;
  gap: 1.1em;
  margin: 0;
  padding: 0.25em 1em;
  border-radius: 1.5em;
  translate: -50%;
  background: #ffffffd9;
  color: var(--ink);
  font-size: 0.9rem;
  font-weight: 600;
  white-space: nowrap;
  pointer-events: none;
}

.swatch::before { content: ""; display: inline-block; width: 1em; height: 0.35em; margin-right: 0.4em; border-radius: 2px; background: var(--tone); vertical-align: middle }
.for-string { --tone: var(--string) }
.for-knot { --tone: var(--clue) }
.for-knot::before { box-shadow: 0 0 0 1px var(--ink) }
.wide-only { font-weight: 400 }
