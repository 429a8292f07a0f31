.clues { display: grid; grid-template-columns: minmax(0, 1fr); gap: 0.8rem; position: relative; outline: none }
.clues:not(:has(.offer, .account)) { position: absolute }
.offer small { margin-left: auto; font-size: 0.85rem; color: inherit }
.account { display: grid; grid-template-columns: minmax(0, 1fr); gap: 0.3rem; padding-left: 0.7rem; border-left: 4px solid var(--clue) }
h3 { margin: 0; font-size: 1rem }
p { margin: 0; font-size: 0.9rem; line-height: 1.45 }
