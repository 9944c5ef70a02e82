.games { display: grid; gap: 0.5rem }
.game { display: grid; grid-template-columns: minmax(3.5rem, 1fr) minmax(4rem, 1fr) minmax(9rem, 1.2fr); align-items: baseline; gap: 0.75rem }
.game input { width: 100% }
