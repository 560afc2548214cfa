.tools { display: grid; grid-template-columns: repeat(auto-fit, minmax(6.5rem, 1fr)); gap: 0.4rem }
.tools [aria-pressed="true"] { border-color: var(--ink); color: var(--night); background: var(--ink) }
.guide { min-height: 3em; color: #c9d6d2; font-size: 1rem; line-height: 1.5 }
.notice.danger { color: #ff9c9c }

/* With three columns, the puzzle maker goes under the tools, so that the tape has one to itself. */
@media (width > 1100px) {
  .bench { grid-template-rows: auto 1fr; row-gap: 1rem }
  .bench > :nth-child(2) { grid-area: 1 / 2 / 3 }
  .bench > .papers { display: contents }
  .papers > :global(.maker) { grid-area: 2 / 1 }
  .papers > :global(.tape) { grid-area: 1 / 3 / 3 }
}
