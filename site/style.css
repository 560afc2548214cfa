@import "stet/look";

@palette { color: #ffc44d; gray: cool }

:root {
  --night: #0c1517;
  --case: #152427;
  --well: #091012;
  --seam: #2c4347;
  --ink: #eef0e6;
  --faint: #9bb2b2;
  --gold: #ffc44d;
  --stray: #7fa6b5;
  --met: #b6f5d9;
  --spark: #ff7a59;
  --paper: #f4ecd8;
  --digits: ui-monospace, "SF Mono", Menlo, Consolas, "DejaVu Sans Mono", monospace;
  --font-heading: "Iowan Old Style", "Palatino Linotype", Georgia, "DejaVu Serif", serif;
  --radius: 10px;
  background: var(--night);
  /* A long tape can bring a scrollbar, which mustn't move the board under the pointer. */
  scrollbar-gutter: stable;
}

.page {
  min-height: 100dvh;
  color: var(--ink);
  background: radial-gradient(ellipse at 50% 35%, #17292c, var(--night) 75%) var(--night);
}

h1, h2, h3, p { margin: 0 }

.eyebrow {
  color: var(--faint);
  font: 600 0.72rem/1.5 var(--font-sans);
  letter-spacing: 0.12em;
  text-transform: uppercase;
}

/* A bench has some words on the left, the machine in the middle and its tape on the right. */
.bench {
  display: grid;
  grid-template-columns: 15.5rem minmax(0, 1fr) 15.5rem;
  align-items: start;
  gap: 2rem;
  max-width: 84rem;
  margin: 0 auto;
  padding: 0.75rem 1.5rem 1.5rem;
}

.bench > section { display: grid; gap: 1rem; min-width: 0 }
.bench h1 { font-size: 2.2rem; line-height: 1.15; overflow-wrap: anywhere }
.controls { display: flex; flex-wrap: wrap; align-items: center; justify-content: space-between; gap: 0.5rem }
.controls .row { --gap: 0.15rem }
.notice { min-height: 1.5em; color: #a5f2d2; font-size: 0.95rem; text-align: center }

/* With three columns, the tape has one to itself, and the ledger or puzzle maker goes on the left. */
@media (width > 1100px) {
  .bench { grid-template-rows: auto 1fr; row-gap: 1rem }
  .bench > :nth-child(2) { grid-area: 1 / 2 / 3 }
  .bench > .papers { display: contents }
  .papers > * { grid-area: 2 / 1 }
  .papers > .tape { grid-area: 1 / 3 / 3 }
}

@media (max-width: 1100px) {
  .bench { grid-template-columns: 15rem minmax(0, 1fr); grid-template-rows: auto 1fr; gap: 1.5rem }
  .bench > :nth-child(2) { grid-row: span 2 }
}

@media (max-width: 740px) {
  .bench { grid-template: none / minmax(0, 1fr); gap: 0.75rem; padding: 0 0.6rem 1.5rem }
  .bench > :nth-child(2) { grid-row: auto }
  .bench > section { gap: 0.6rem }
  .bench h1 { font-size: 1.6rem }
}

@media (prefers-reduced-motion: reduce) {
  * { animation-duration: 0s !important; animation-delay: 0s !important; transition: none !important }
}
