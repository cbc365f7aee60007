@import "stet/look";

@palette { color: #e5383b; gray: cool }

:root {
  --radius: 10px;
  --night: #0b1226;
  --panel: #141d38;
  --raised: #1d2949;
  --line: #2c3a61;
  --faint: #a3b1d1;
  --ahead: #5fe3a1;
  --behind: #ff8f8f;
  --record: #cdb4ff;
  --gold: #ffd23f;
  --silver: #d5deee;
  --bronze: #e39a62;

  /* The ghost's color, which is `gold` in paint/color.stet. It also heads the plan for a heat. */
  --amber: #ffb800;
}

/* The ready-made parts take their surfaces from these. */
:root, .dark {
  --background: var(--panel);
  --card: var(--panel);
  --popover: var(--raised);
  --muted: var(--raised);
  --muted-foreground: var(--faint);
  --secondary: var(--raised);
  --accent: var(--raised);
  --border: var(--line);
}

html, body { background: var(--night); font-variant-numeric: tabular-nums }

.page { max-width: 1560px; margin: 0 auto; padding: 12px 20px 40px; background: none }

.masthead {
  display: flex;
  flex-wrap: wrap;
  gap: 8px 24px;
  align-items: center;
  justify-content: space-between;
  margin-bottom: 12px;
}

.masthead hgroup { display: flex; flex: 1 1 auto; flex-wrap: wrap; gap: 0 14px; align-items: baseline }
.masthead h1 { font-size: 1.5rem; font-style: italic; font-weight: 800; text-transform: uppercase }
.masthead p { margin: 0; color: var(--faint) }

.panel { padding: 12px 14px; border-radius: 14px; background: var(--panel) }
.glass { background: rgb(11 18 38 / 84%); border: 0; color: white }

.venue { display: grid; grid-template-columns: minmax(0, 1fr) 360px; gap: 12px 16px; padding: 0 }

.venue:has(.standings) .lines { grid-column: 1 / -1 }

.suit-bruno { --suit: #ff8a3d }
.suit-ingrid { --suit: #ffd23f }
.suit-kofi { --suit: #2fd699 }
.suit-pip { --suit: #d98cff }

h2 { font-size: 0.78rem; font-weight: 700; letter-spacing: 0.06em; text-transform: uppercase }
small { color: var(--faint); font-size: 0.78rem }
.figure { font-weight: 700; white-space: nowrap }
.ahead { color: var(--ahead) }
.behind { color: var(--behind) }

/* A record is boxed and bold as well as purple. The box takes no room, since a phone has none. */
.record { border-radius: 2px; background: var(--record); outline: 2px solid var(--record); color: var(--night); font-weight: 700 }

@media (max-width: 1100px) {
  .masthead hgroup { flex-direction: column }
}

@media (max-width: 900px) {
  .venue { grid-template-columns: minmax(0, 1fr) }
}

@media (max-width: 640px) {
  .page { padding-inline: 10px }
  .masthead { gap: 0 }
  .masthead h1 { font-size: 1.25rem }
  .masthead hgroup { flex-basis: 80% }
  .masthead [role="tablist"] { order: 1; width: 100%; gap: 0; justify-content: space-between }
  .masthead [role="tab"] { gap: 3px; font-size: 0.8rem }
}

@media (max-width: 480px) {
  .masthead [role="tab"] { flex: 0 1 min-content; height: auto; padding-block: 6px; line-height: 1.15; white-space: normal }
}
