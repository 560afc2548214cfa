.tip { color: #c9d6d2; font-size: 1rem; line-height: 1.5 }
.target { height: 11rem; padding: 1rem; border: 1px solid var(--seam); border-radius: 1rem; background: var(--well) }

dl { display: flex; gap: 1rem; margin: 0 }
dl > div { flex: 1; display: grid; gap: 0.25rem }

dd {
  margin: 0;
  overflow: hidden;
  border: 1px solid var(--seam);
  border-radius: 0.6rem;
  background: linear-gradient(#050a0b, #1b2b2e 45%, #050a0b);
  font: 700 2rem/1.6 var(--digits);
  text-align: center;
}

dd.over { color: var(--spark) }
dd span { display: block; animation: count 0.25s ease-out }

@keyframes count { from { transform: translateY(80%) } }

@media (max-width: 740px) {
  .brief { grid-template-columns: minmax(0, 1fr) 6rem; padding: 0 0.4rem }
  /* This keeps a hidden picture's place, so that the board doesn't move when it appears. */
  .brief::before { content: ""; grid-area: 1 / 2 / 3; height: 6rem }
  .brief > :global(button) { grid-column: 1 / -1 }
  .target { grid-area: 1 / 2 / 3; height: 6rem; padding: 0.5rem }
  .brief > :global(.modes) { grid-area: 3 / 1 / 4 / 3 }
  .tip { grid-area: 4 / 1 / 5 / 3; font-size: 0.9rem }
  dl > div { flex: none; display: flex; align-items: center; gap: 0.5rem }
  dd { min-width: 2.4rem; font-size: 1.1rem }
}
