.welcome { display: grid; min-height: 100dvh; grid-template-columns: repeat(auto-fit, minmax(min(26rem, 100%), 1fr)) }
.welcome > div { display: grid; align-content: center; gap: 1.25rem; padding: clamp(1.25rem, 6vw, 5rem) }

.pitch { background: linear-gradient(160deg, var(--board-raised), var(--board) 60%); color: var(--board-muted); font-size: 1.125rem }
.pitch .eyebrow { color: var(--board-lamp) }
.pitch h1 { color: var(--board-text); font-size: clamp(1.75rem, 3.6vw, 3rem); line-height: 1.1 }

.seven { display: flex; gap: 0.5rem; max-width: 24rem }
.seven span { flex: 1; display: grid; place-items: center; aspect-ratio: 1; border: 2px dashed; border-radius: var(--radius); font-weight: 700 }
.seven .certain { border: 0; background: var(--board-lamp); color: var(--board) }
