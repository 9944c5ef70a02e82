.scoreboard {
  display: flex;
  flex-wrap: wrap;
  align-items: center;
  gap: 0.875rem 2rem;
  padding: 1rem 1.25rem;
  border-radius: calc(var(--radius) * 1.5);
  background: linear-gradient(120deg, var(--board-raised), var(--board) 55%);
  color: var(--board-text);
}

.score { flex: 1 1 19rem; display: grid; gap: 0.375rem; overflow-wrap: anywhere }
.caption { display: flex; flex-wrap: wrap; align-items: baseline; gap: 0 0.75rem; color: var(--board-muted) }
.caption .eyebrow { color: var(--board-lamp) }
.teams { display: flex; align-items: center; gap: 0.5rem; font-size: 1.25rem; font-weight: 700; line-height: 1.15 }
.wins { flex: none; padding: 0.25rem 0.625rem; border-radius: 6px; background: #050a1c; color: var(--board-lamp); font-size: 1.625rem }

.game-strip { flex: 1 1 39rem; display: grid; grid-template-columns: repeat(7, minmax(0, 1fr)); gap: 0.375rem; margin: 0; padding: 0; list-style: none }
.game-strip li { display: grid; margin: 0; padding: 0.5rem 0.25rem; border: 1.5px solid transparent; border-radius: 8px; text-align: center }
.game-strip small { overflow: hidden; color: inherit; font-size: 0.75rem; text-overflow: ellipsis; white-space: nowrap }
.game-strip .lamp-final { background: #ffffff14; color: var(--board-muted) }
.game-strip .lamp-tonight { background: var(--board-lamp); color: var(--board) }
.game-strip .lamp-certain { border-color: var(--board-lamp) }
.game-strip .lamp-if_necessary { border: 1.5px dashed #66749f; color: var(--board-muted) }
.game-strip .lamp-not_needed { color: #8591b8 }
.lamp-not_needed b { text-decoration: line-through }

@media (max-width: 48rem) {
  .teams { font-size: 1rem }
  /* There's no room for the words, so only screen readers get them. */
  .game-strip small { position: absolute; width: 1px; clip-path: inset(50%) }
}

@media print {
  .scoreboard, .caption, .caption .eyebrow, .wins { padding: 0; background: none; color: black }
  .game-strip { display: none }
}
