@import "stet/look";

@palette { color: #2547c9; gray: cool }

:root {
  --radius: 10px;
  /* The scoreboard keeps these colors in light mode and in dark. */
  --board: #0e1733;
  --board-raised: #1d2a52;
  --board-text: #f5f7ff;
  --board-muted: #aab6dd;
  --board-lamp: #ffc53d;
  /* A mention has one of these four colors wherever it's drawn. */
  --aired: light-dark(#3558d8, #7d98ff);
  --certain: light-dark(#1a9560, #3fc48a);
  --uncertain: light-dark(#e09a00, #f2b632);
  --unplaced: light-dark(#d63d43, #f2686d);
}

.shell > main :is(p, h3) { margin-block: 0 }
.shell hgroup { display: grid; gap: 0.25rem }
.scoreboard + :is(header, h1) { margin-block-start: 1.5rem }
.columns { align-items: start }
.eyebrow { font-size: 0.75rem; font-weight: 700; letter-spacing: 0.08em; text-transform: uppercase }

.sign-in { width: 100%; max-width: 24rem; margin-inline: auto }
.signed-out { visibility: hidden }
.sign-in-again { width: 26rem; border: 0; background: none; box-shadow: none }
.sign-in-again[open] { display: grid; gap: 1rem }
.sign-in-again > .row { order: -1 }
.sign-in-again::backdrop { background: var(--background) }

/* Up to this width the look puts the tabs along the bottom, 3.5rem high. Notices go above them. */
@media screen and (max-width: 48rem) {
  .toasts { --toasts-inset: auto 1rem 4.25rem auto }
  #notices { bottom: 4.25rem }

  /* While a dialog is open the toasts are inside it, and there they could cover its buttons. */
  :modal .toasts { --toasts-inset: 0.5rem 1rem auto auto }

  /* The room for one notice is always there, so that the list doesn't jump at each tick. */
  .shell > main { padding-block-end: 9rem }

  /* Two or more toasts need more. They're in a later sibling of the shell, so this looks from there.
     The plainer :root:has(.toast ~ .toast) made Chromium restyle the whole page. */
  .shell:has(~ * .toast ~ .toast) { padding-block-end: 18rem }
}
