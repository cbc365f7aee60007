.standings { container-type: inline-size; min-width: 0; padding-bottom: 8px }
header { display: flex; flex-wrap: wrap; gap: 4px 12px; align-items: center }
h2 { margin: 0 }
.best { display: flex; flex: 1; gap: 4px; align-items: center; white-space: nowrap }

.standings :global(td) { height: auto; padding-block: 5px }
.standings :global(tr:has(.ours)) { --row-background: var(--raised); background: var(--raised) }
.place, .team, .total { font-weight: 700 }
.ours { color: var(--gold) }
.total.behind { font-weight: 400 }

/* Where ten columns won't fit, a team's heats go on a line under its place, name, total and gap. */
@container (max-width: 720px) {
  .standings :global(:is(table, thead, tbody)) { display: block; min-width: 0 }
  .standings :global(tr) { display: grid; grid-template-columns: repeat(12, 1fr); padding: 4px; border-bottom: 1px solid var(--line) }
  .standings :global(tr > :is(th, td)) { all: unset; grid-area: 2 / span 2; color: var(--faint); font-size: 0.72rem; text-align: right; white-space: nowrap }
  .standings :global(tr > :nth-child(1)) { grid-area: 1 / span 2; text-align: left }
  .standings :global(tr > :nth-child(2)) { grid-area: 1 / span 5; margin-left: -6px; text-align: left }
  .standings :global(tr > :nth-child(9)) { grid-area: 1 / span 3 }
  .standings :global(tr > :nth-child(10)) { grid-area: 1 / span 2 }
  .place, .team, .total { color: white; font-size: 0.88rem }
  .ours { color: var(--gold) }
  .total.behind { color: var(--behind) }
}
