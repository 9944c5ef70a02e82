@import "stet/look";

@palette { color: #2547c9; gray: cool }

:root {
  --radius: 10px;
  /* The scoreboard keeps these colors in light mode and in dark. */
  --board: #0e1733;
  --board-raised: #1d2a52;
  --board-text: #f5f7ff;
  --board-muted: #aab6dd;
  --board-lamp: #ffc53d;
}

.eyebrow { font-size: 0.75rem; font-weight: 700; letter-spacing: 0.08em; text-transform: uppercase }

.sign-in { width: 100%; max-width: 24rem; margin-inline: auto }
.signed-out { visibility: hidden }
.sign-in-again { width: 26rem; border: 0; background: none; box-shadow: none }
.sign-in-again[open] { display: grid; gap: 1rem }
.sign-in-again > .row { order: -1 }
.sign-in-again::backdrop { background: var(--background) }
