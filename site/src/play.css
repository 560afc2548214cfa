/* With the pencil, the buttons close up to stay on one line. */
.with-pencil :global(.ghost) { padding-inline: 0.45rem }

@media (max-width: 740px) {
  .with-pencil :global(.ghost) { min-width: 2.2rem }
  .with-pencil :global(.compass button) { width: 2.25rem; min-width: 0 }
}
