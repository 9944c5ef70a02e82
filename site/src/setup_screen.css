.games { display: grid; gap: 0.5rem }
.game { display: grid; grid-template-columns: minmax(3.5rem, 1fr) repeat(2, minmax(4rem, 1fr)) minmax(9rem, 1.2fr); align-items: baseline; gap: 0.75rem }
.game input { width: 100% }

/* A phone has no room for a fourth column, so a game's name goes above its fields. */
@media (max-width: 30rem) {
  .game { grid-template-columns: repeat(2, minmax(4rem, 1fr)) minmax(9rem, 1.2fr); gap: 0.125rem 0.5rem }
  .game > :first-child { grid-column: 1 / -1 }
}
