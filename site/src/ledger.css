.ledger { padding: 0.75rem; border: 1px solid var(--seam); border-radius: 1rem; background: var(--well) }

dl { display: grid; grid-template-columns: auto 1fr; align-items: baseline; gap: 0 0.25rem; margin: 0.25rem 0 0 }
dt { color: var(--faint); font-size: 0.75rem; white-space: nowrap }
dd { margin: 0; font: 0.85rem/1.5rem var(--digits); word-spacing: -0.3em; text-align: right }
.met { color: var(--met) }
