.legs { display: flex; gap: 8px; justify-content: space-between; margin: 0 }
.tired strong { color: #ffb86b }
.heat h2 { color: var(--amber) }
