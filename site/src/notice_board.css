aside { display: flex; align-items: center; gap: .75rem; margin-top: 1rem; padding: .6rem .9rem; border: 1px solid var(--border); background: var(--card) }
p, form { flex: 1; min-width: 0; max-width: none; margin: 0 }
p { font: italic 1.1rem/1.35 var(--font-heading); overflow-wrap: anywhere; white-space: pre-line }
