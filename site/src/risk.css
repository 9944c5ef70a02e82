.risk { display: grid; gap: 0.375rem }
.title { display: flex; align-items: baseline; justify-content: space-between; gap: 0.75rem; max-width: none; overflow-wrap: anywhere }
.odds { flex: none; text-decoration: underline dotted; text-underline-offset: 3px; cursor: help }

.outcomes { display: grid; grid-template-columns: repeat(auto-fit, minmax(13rem, 1fr)); gap: 0.75rem }
.outcome { display: grid; align-content: start; gap: 0.25rem; padding: 0.875rem; border-radius: var(--radius); background: var(--muted); overflow-wrap: anywhere }
