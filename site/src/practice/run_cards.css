ul { display: flex; gap: 12px; margin: 6px 0 0; padding: 0; font-weight: 700; list-style: none }
li { display: flex; gap: 3px; align-items: center; margin: 0 }
p.held { margin-top: 2px; color: var(--record); font-weight: 700 }
