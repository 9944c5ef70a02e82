.series-link { display: block; text-decoration: none }
.series-link:hover { filter: brightness(1.2) }
