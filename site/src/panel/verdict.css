.headline { margin: 0 0 0.5rem; font-size: 1.1rem; line-height: 1.4 }
.headline b { white-space: nowrap; color: var(--wind-text) }
dl { display: block; margin: 0 }
dl div { display: flex; align-items: baseline; justify-content: space-between; gap: 1rem; padding: 0.3rem 0; border-top: 1px solid var(--border) }
dt { color: inherit; font-weight: 400; font-size: 0.95rem }
dd { margin: 0; font-size: 1.1rem; font-weight: 700; white-space: nowrap }
dd small { font-weight: 400 }
