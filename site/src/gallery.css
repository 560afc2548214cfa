.gallery {
  display: grid;
  grid-template-columns: repeat(auto-fit, minmax(min(28rem, 100%), 1fr));
  gap: 1.5rem 3rem;
  max-width: 84rem;
  margin: 0 auto;
  padding: 0.75rem min(1.5rem, 4vw) 2.5rem;
}

header, h2 { grid-column: 1 / -1 }
header { display: flex; flex-wrap: wrap; align-items: baseline; gap: 0.4rem 1.25rem }
header p { color: var(--faint); font-size: 1rem }
header > :global(.modes) { margin-left: auto }
h1 { font-size: 2.2rem }
section { display: grid; grid-template-columns: repeat(4, minmax(0, 1fr)); gap: 0.5rem }

.level {
  --pixel: #4f6f79;
  display: grid;
  justify-items: center;
  gap: 0.35rem;
  padding: 0.8rem 0;
  border: 1px solid var(--seam);
  border-radius: 1rem;
  color: var(--ink);
  background: var(--case);
  text-decoration: none;
  transition: transform 0.15s, border-color 0.15s;
}

.level:hover { border-color: var(--gold); transform: translateY(-3px) }
.level.drawn { --pixel: var(--gold) }
.level strong { font-size: min(0.95rem, 3.4vw) }
.picture { width: 70%; height: min(6rem, 16vw) }

.lucky { grid-template: auto 1fr / 1fr }

.lucky > div {
  display: grid;
  place-content: center;
  justify-items: center;
  gap: 1rem;
  padding: 1.25rem;
  border: 1px dashed #4f6f79;
  border-radius: 1rem;
  font-size: 1rem;
  text-align: center;
}
