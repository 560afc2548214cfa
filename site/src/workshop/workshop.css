.tools { display: grid; grid-template-columns: repeat(auto-fit, minmax(6.5rem, 1fr)); gap: 0.4rem }
.tools [aria-pressed="true"] { border-color: var(--ink); color: var(--night); background: var(--ink) }
.guide { min-height: 3em; color: #c9d6d2; font-size: 1rem; line-height: 1.5 }
.notice.danger { color: #ff9c9c }
