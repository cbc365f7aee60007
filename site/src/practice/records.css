.records { grid-column: 1 / -1 }
p { margin: 8px 0 0; color: var(--faint) }

dl { display: grid; grid-template-columns: repeat(4, 1fr) 1.6fr; gap: 6px; margin: 8px 0 0 }
dl > div { padding: 6px 10px; border-radius: 10px; background: var(--raised) }
dt, dd { margin: 0 }
dt { color: var(--faint); font-size: 0.78rem }
.figure { font-size: 1.2rem }
.dream .figure { font-style: italic; font-weight: 800 }

@media (max-width: 640px) {
  dl { grid-template-columns: repeat(4, 1fr) }
  dl > div { padding-inline: 4px; text-align: center }
  .figure { font-size: 1.05rem }
  .dream { display: flex; flex-wrap: wrap; grid-column: 1 / -1; gap: 0 8px; align-items: baseline; justify-content: center }
}
