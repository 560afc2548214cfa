button[aria-pressed="true"] { color: var(--night); background: var(--ink) }
