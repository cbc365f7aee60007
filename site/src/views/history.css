.history {
  grid-column: 1 / -1;
  min-width: 0;
  padding: 12px 14px;
  border-radius: 14px;
  background: var(--panel);
}

header { display: flex; flex-wrap: wrap; gap: 8px; align-items: center; justify-content: space-between; margin-bottom: 8px }

.time, .summary, .actions { display: inline-flex; gap: 6px; align-items: center }
.summary, .actions { flex-wrap: wrap }
.time { font-weight: 700 }
.time .behind { font-weight: 400 }
.jump { padding: 1px 7px; border-radius: 99px; background: var(--raised); color: var(--suit); font-size: 0.78rem; white-space: nowrap }
.failed { color: var(--faint); text-decoration: line-through var(--behind) 2px }
[aria-pressed="true"] { color: #ffb800 }
