.help { display: grid; gap: 0.8rem }
h2, p { margin: 0 }
h2 { font-size: 1.6rem; outline: none }
svg { width: 100% }
text { font-size: 17px; font-weight: 700 }
.help :global(dl.shortcuts) { margin: 0; font-size: 0.85rem }
