.games { display: grid; grid-template-columns: repeat(auto-fit, minmax(9rem, 1fr)); align-items: start; gap: 0.5rem }
.game { display: grid; gap: 0.5rem; padding: 0.5rem; border: 1.5px solid var(--border); border-radius: calc(var(--radius) * 1.25); background: var(--card) }
.game-tonight { border-color: var(--foreground) }
.game-if_necessary { border: 1.5px dashed var(--uncertain); background: none }
.game-not_needed { border-style: dashed; background: none; color: var(--muted-foreground) }
.game-not_needed ul { display: none }
.heading { display: grid; padding: 0.25rem }
.heading b { font-size: 0.8125rem; font-weight: 500 }
h2 { margin: 0 }
small { color: var(--muted-foreground) }
.chance { padding-inline: 0.25rem }

ul { display: flex; flex-direction: column; gap: 3px; margin: 0; padding: 0; list-style: none }
.block {
  --wash: color-mix(in srgb, var(--tint) 17%, transparent);
  flex-basis: 0;
  margin: 0;
  padding: 0.25rem 0.5rem;
  border-radius: 6px;
  background: var(--wash);
  font-size: 0.8125rem;
  line-height: 1.3;
  overflow-wrap: anywhere;
}
.block :global(.place) { white-space: nowrap }
.block b { display: flex; align-items: center; gap: 0.25rem }
.block-aired { --tint: var(--aired) }
.block-certain { --tint: var(--certain) }
.block-uncertain { --tint: var(--uncertain); background: repeating-linear-gradient(135deg, var(--wash) 0 6px, transparent 6px 12px) var(--wash) }
.block-unplaced { --tint: var(--unplaced) }
.pointed-at { outline: 2px solid var(--tint); outline-offset: -2px }
.vacant { display: grid; place-items: center; background: var(--muted); color: var(--muted-foreground) }

.left-out { display: grid; gap: 0.5rem }
.left-out ul { display: grid; grid-template-columns: repeat(auto-fill, minmax(14rem, 1fr)); gap: 0.5rem }
