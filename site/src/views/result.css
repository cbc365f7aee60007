.briefing, .result { padding: 12px 16px; border-radius: 12px }
.briefing { max-width: 260px }
.result { max-width: 345px; animation: rise 0.4s ease-out }

p, ul { margin: 0 }
ul { display: flex; gap: 12px; margin-top: 6px; padding: 0; font-weight: 700; list-style: none }
li { display: flex; gap: 3px; align-items: center; margin: 0 }

h2 { display: flex; gap: 8px; align-items: center; font-size: 1.35rem; font-style: italic; font-weight: 800; letter-spacing: 0 }
.summary { margin-top: 2px; font-weight: 700 }
.held { margin-top: 2px; color: var(--record); font-weight: 700 }
.advice { margin-top: 6px; color: #cdd7ee }

@keyframes rise { from { opacity: 0; translate: 0 16px } }

@media (max-width: 1259px) {
  .briefing, .result { max-width: none; background: none }
}

@media (max-width: 640px) {
  .briefing, .result { padding-bottom: 0 }
}
