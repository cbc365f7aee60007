.lines { padding-bottom: 8px }
header { display: flex; flex-wrap: wrap; gap: 2px 10px; align-items: baseline; margin-bottom: 4px }
canvas { display: block; width: 100%; height: 152px }
button { display: block; width: 100%; padding: 0 }
button:hover { background: none }
button:disabled { opacity: 1; cursor: default }

ul { display: flex; gap: 14px; margin: 0 0 0 auto; padding: 0; font-size: 0.78rem; list-style: none }
li { display: flex; gap: 5px; align-items: center; margin: 0 }
li::before { content: ""; width: 18px; border-top: 3px solid white }
.ghost-line::before { border-color: var(--amber) }
.earlier::before { border-top: 1px solid #7f9bd1 }
