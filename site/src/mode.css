button { flex: 1 }
button[aria-pressed="true"] { color: var(--night); background: var(--ink) }
