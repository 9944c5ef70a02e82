.panels { display: grid; align-items: start; gap: 1rem }

@media (min-width: 56rem) {
  .panels:has(> .stack) { grid-template-columns: minmax(0, 3fr) minmax(0, 2fr) }
}
