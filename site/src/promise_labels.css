.sponsor { color: inherit; text-decoration: none }
.sponsor:hover { text-decoration: underline }
.first-sponsor, .most-per-game { font-size: 0.8125rem; font-weight: 400; overflow-wrap: anywhere }
