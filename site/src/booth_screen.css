.reads { display: grid; gap: 0.75rem; margin: 0; padding: 0; list-style: none }
.reads li { display: flex; align-items: center; gap: clamp(1rem, 3vw, 2rem); margin: 0; break-inside: avoid; overflow-wrap: anywhere }
.reads h2 { margin-block: 0 0.375rem; color: var(--primary-text); font-size: 1.125rem }
.times { flex: none; display: grid; width: 3.5rem; color: var(--muted-foreground); text-align: center }
.times b { color: var(--foreground); font-size: 2.5rem; line-height: 1 }
.script { font-size: clamp(1.125rem, 2.4vw, 1.875rem); line-height: 1.35; white-space: pre-line }

@media print {
  button { display: none }
}
