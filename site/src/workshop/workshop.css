.tools { display: grid; grid-template-columns: repeat(auto-fit, minmax(6.5rem, 1fr)); gap: 0.4rem }
.tools [aria-pressed="true"] { border-color: var(--ink); color: var(--night); background: var(--ink) }
.guide { min-height: 3em; color: #c9d6d2; font-size: 1rem; line-height: 1.5 }
.whole-board { display: grid; gap: 0.5rem }
.slide { --gap: 0.25rem }
.slide span { margin-right: 0.25rem }
.slide button { min-width: 2.5rem; padding-inline: 0.4rem; text-transform: capitalize }
.notice.danger { color: #ff9c9c }
