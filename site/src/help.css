.help { width: 46rem; max-width: calc(100vw - 1.5rem); background: var(--case); font-size: 0.95rem }
.help[open] { display: grid; gap: 1rem }
h2 { outline: none; font-size: 1.6rem }
p { color: var(--ink) }

ul { display: flex; flex-wrap: wrap; justify-content: center; gap: 0.75rem; margin: 0; padding: 0; list-style: none }
li { width: 5.6rem; margin: 0; color: var(--faint); font-size: 0.8rem; line-height: 1.3; text-align: center }
li > svg { display: block; width: 3.75rem; margin: 0 auto 0.25rem }

.help :global(.shortcuts) { display: grid; grid-template-columns: 1fr 1fr; gap: 0 2rem; width: auto; min-width: 0; margin: 0 }
