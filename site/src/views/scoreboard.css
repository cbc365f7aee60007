.scoreboard, .speedometer { position: absolute; top: 14px; padding: 10px 14px; border-radius: 12px }
.scoreboard { left: 14px }
.speedometer { right: 14px; min-width: 150px; text-align: right }

p, ol, ul { margin: 0; padding: 0; list-style: none }
.clock { font-size: 2.3rem; font-style: italic; font-weight: 800; line-height: 1.1 }
.speedometer .clock { font-size: 1.7rem }
.void { color: var(--faint); text-decoration: line-through var(--behind) }

ol { margin-top: 4px; font-size: 0.88rem }
ol li { display: grid; grid-template-columns: 3.6em 3em auto; margin: 0; text-align: right }
ol li > :first-child { color: var(--faint); text-align: left }
.split { font-weight: 700 }
.margin { width: 3.8em }
.against { display: block; contain: inline-size; text-align: right }

ul { display: flex; gap: 5px; justify-content: end; margin-top: 6px }

ul li {
  display: grid;
  place-items: center;
  width: 26px;
  height: 26px;
  margin: 0;
  border: 2px solid var(--suit);
  border-radius: 50%;
  color: var(--suit);
  font-size: 0.78rem;
  font-weight: 800;
  transition: background 0.2s;
}

ul .aboard { background: var(--suit); color: var(--night) }
ul .missed { border: 2px dashed var(--behind); color: var(--behind); text-decoration: line-through }

@media (max-width: 640px) {
  .scoreboard, .speedometer { top: 8px; padding: 6px 9px }
  .scoreboard { left: 8px }
  .speedometer { right: 8px; min-width: 0 }
  .clock, .speedometer .clock { font-size: 1.35rem }
  ol { font-size: 0.72rem; line-height: 1.3 }
  ul li { width: 21px; height: 21px; font-size: 0.66rem }
}
