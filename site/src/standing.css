.meter { display: flex; gap: 2px; min-width: 6rem; height: 0.5rem; overflow: hidden; border-radius: 99px; background: var(--muted) }
.fill-aired { background: var(--aired) }
.fill-certain { background: var(--certain) }
.fill-uncertain { background: repeating-linear-gradient(135deg, var(--uncertain) 0 4px, color-mix(in srgb, var(--uncertain) 45%, transparent) 4px 7px) }
.fill-unplaced { background: var(--unplaced) }

.totals { display: flex; flex-wrap: wrap; align-items: center; gap: 0.75rem 2.5rem; padding-block: 0.875rem }
.equation { color: var(--muted-foreground); word-spacing: 0.15em }
.equation b { color: var(--foreground); font-size: 1.5rem }
.breakdown { flex: 1 1 24rem; display: grid; gap: 0.5rem }
.breakdown .meter { height: 0.75rem }
.legend { display: flex; flex-wrap: wrap; gap: 0.125rem 1.25rem; margin: 0; padding: 0; list-style: none; color: var(--muted-foreground); font-size: 0.8125rem }
.legend li { margin: 0 }
.legend i { display: inline-block; width: 0.625rem; height: 0.625rem; margin-inline-end: 0.375rem; border-radius: 3px }
