[aria-pressed="true"] { color: var(--amber) }
