.history { grid-column: 1 / -1; min-width: 0 }

header { display: flex; flex-wrap: wrap; gap: 8px; align-items: center; justify-content: space-between; margin-bottom: 8px }

.time, .summary, .actions { display: inline-flex; gap: 6px; align-items: center }
.summary, .actions { flex-wrap: wrap }
.time { font-weight: 700 }
.time .behind { font-weight: 400 }
.jump { padding: 1px 7px; border-radius: 99px; background: var(--raised); color: var(--suit); font-size: 0.78rem; white-space: nowrap }
.failed { color: var(--faint); text-decoration: line-through var(--behind) 2px }

/* The table's rows become cards at this width, and would give each figure a line of its own. */
@media (max-width: 48rem) {
  .history :global(tbody tr:has(.time)) { display: grid; grid-template-columns: repeat(4, 1fr); gap: 2px 6px; padding: 8px 0 4px }
  .history :global(tbody tr:has(.time))::before, .history :global(tbody tr:has(.time))::after { content: none }
  .history :global(tbody tr:has(.time) td) { all: unset; white-space: nowrap }
  .history :global(tbody tr:has(.time) td)::before { all: unset; content: attr(data-label) " "; color: var(--faint); font-size: 0.7rem }
  .history :global(tbody tr:has(.time) td:has(.time)) { grid-column: 2 / -1; text-align: right }
  .history :global(tbody tr:has(.time) td:has(.summary, .actions)) { grid-column: 1 / -1 }
  .history :global(tbody tr:has(.time) td:has(.time, .summary, .actions))::before { content: none }
  .reading { font-size: 0.8rem }
  .summary { gap: 2px 4px }
  .jump { padding-inline: 4px; font-size: 0.72rem }
  .actions { display: flex; gap: 0; justify-content: space-between }
  .actions :global(button) { padding-inline: 6px }
}
