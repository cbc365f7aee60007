.briefing, .result { padding: 12px 16px; border-radius: 12px }
.briefing { max-width: 260px }
.result { max-width: 345px; animation: rise 0.4s ease-out }

/* Practice and the Cup write most of what's on a card. */
div :global(p) { margin: 0 }
div :global(h2) { display: flex; gap: 8px; align-items: center; font-size: 1.35rem; font-style: italic; font-weight: 800; letter-spacing: 0 }
div :global(.summary) { margin-top: 2px; font-weight: 700 }
div :global(.advice) { margin-top: 6px; color: #cdd7ee }

@keyframes rise { from { opacity: 0; translate: 0 16px } }

@media (max-width: 1259px) {
  .briefing, .result { max-width: none; background: none }
}

@media (max-width: 640px) {
  .briefing, .result { padding-bottom: 0 }
}
