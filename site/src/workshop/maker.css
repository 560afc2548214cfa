.maker { display: grid; gap: 0.7rem; padding: 1rem; border: 1px solid var(--seam); border-radius: 1rem; background: var(--case) }
.maker > * { margin: 0 }
h2 { font-size: 1.15rem }
p { color: var(--faint) }
button { width: 100% }
