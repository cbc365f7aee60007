.planner {
  display: grid;
  grid-area: 1 / 2 / 3 / 3;
  grid-template-columns: minmax(0, 1fr);
  gap: clamp(14px, 10dvh - 62px, 36px);
  align-content: start;
  padding: 14px;

  /* A drag that outlasts its slider would otherwise select all of this text. */
  user-select: none;
}

section { display: grid; gap: 6px }
.planner :global(header) { display: flex; gap: 8px; align-items: baseline; justify-content: space-between }

.crew { display: grid; gap: clamp(6px, 4dvh - 26px, 14px) }
.crew :global(li) { padding: 8px 12px 8px 2px; border: 0; border-radius: 10px; background: var(--raised) }

.pusher { display: grid; flex: 1; gap: 3px; min-width: 0 }
.pusher h3 { color: var(--suit); font-size: 1rem; font-style: italic; font-weight: 800 }
.pusher header small { flex: 1 }

.limits { display: grid; grid-template-columns: 1fr 1.15fr; gap: 12px }
.gauge { white-space: nowrap }
.bar { display: block; height: 4px; margin-top: 2px; overflow: hidden; border-radius: 2px; background: var(--night) }
.bar span { display: block; height: 100%; background: var(--faint); transition: width 0.4s }
.over { color: var(--behind); font-weight: 700 }
.over .bar span { background: var(--behind) }

.seating { grid-template-columns: 104px 1fr; gap: 12px; align-items: center }
.seating p { margin: 0; font-weight: 700 }
.seating small { display: block; line-height: 1.3 }
.hull { fill: #e5383b }
circle { fill: var(--suit); stroke: var(--night); stroke-width: 1.5 }
.center { fill: white }

@media (max-width: 900px) {
  .planner { grid-area: auto }
  .planner :global(header) { flex-wrap: wrap; row-gap: 0 }
}

@media (max-width: 370px) {
  .planner { padding-inline: 8px }
  .crew :global(li) { gap: 0; padding-right: 8px }
  .limits { gap: 8px }
  .gauge { font-size: 0.74rem; white-space: normal }
}
