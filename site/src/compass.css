.compass { display: flex; align-items: center; gap: 0.25rem }
.compass span { margin-right: 0.4rem }
button { width: 2.6rem; height: 2.6rem }
button[aria-pressed="true"] { border-color: var(--spark); background: var(--spark); color: #2a0d05 }
