.rundown li { gap: 1rem; padding-block: 0.875rem }
.rundown button, .the-rest { flex: none; min-height: 2.75rem; padding-inline: 1rem }
.read { display: grid; gap: 0.25rem; overflow-wrap: anywhere }
.read h3 { font-size: 1.0625rem }
.done h3 { color: var(--muted-foreground) }

.progress { display: flex; flex-wrap: wrap; align-items: center; gap: 0.25rem }
.progress i { width: 0.875rem; height: 0.875rem; border: 2px solid var(--aired); border-radius: 50% }
.progress .lit { background: var(--aired) }
.progress small { margin-inline-start: 0.25rem }
