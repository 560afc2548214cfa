.stars { display: inline-flex; gap: 0.1em; color: #4b6568 }
.stars :global(svg) { display: block; width: 1em; height: 1em }
.earned { color: var(--gold) }
.earned :global(svg) { fill: currentColor }
