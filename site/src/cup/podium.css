.gold { --metal: var(--gold); --height: 138px }
.silver { --metal: var(--silver); --height: 116px }
.bronze { --metal: var(--bronze); --height: 96px }
.unplaced { --metal: var(--faint) }

.podium {
  position: absolute;
  inset: 0;
  display: flex;
  flex-direction: column;
  justify-content: space-between;
  padding: 18px 10px 72px;
  overflow: hidden;
  background: radial-gradient(ellipse at 50% 75%, color-mix(in srgb, var(--metal) 38%, transparent), transparent 65%), rgb(11 18 38 / 80%);
  backdrop-filter: blur(5px);
  animation: dusk 0.6s ease-out;
}

hgroup { position: relative; text-align: center }
h2 { margin: 0; color: var(--metal); font-size: clamp(1.5rem, 5vw, 2.6rem); font-style: italic; font-weight: 800; letter-spacing: 0 }
p { margin: 4px 0 0; color: white; font-size: 1rem; font-weight: 700 }

ol { position: relative; display: flex; gap: 4px; align-items: end; justify-content: center; margin: 0; padding: 0; list-style: none }
.step { display: grid; flex: 0 1 160px; justify-items: center; min-width: 0; margin: 0; animation: climb 0.7s ease-out backwards }
.step.silver { order: -1; animation-delay: 0.3s }
.step.gold { animation-delay: 0.6s }

.trophy { color: var(--metal); font-size: 2.6rem; line-height: 1; filter: drop-shadow(0 0 12px var(--metal)) }
.team { width: 86% }
.athlete { color: #8496bf }
.ours .athlete { color: var(--suit); animation: cheer 0.5s ease-out 40 alternate }
path { fill: none; stroke: currentColor; stroke-width: 4; stroke-linecap: round; stroke-linejoin: round }
circle { fill: currentColor; stroke: var(--night) }

.block {
  display: grid;
  align-content: center;
  width: 100%;
  height: var(--height);
  border-radius: 8px 8px 0 0;
  background: linear-gradient(var(--metal), color-mix(in srgb, var(--metal) 72%, var(--night)));
  color: var(--night);
  line-height: 1.15;
  text-align: center;
}

.rank { font-size: 2rem; font-style: italic; font-weight: 800 }

.confetti { position: absolute; inset: 0 }
.confetti span { position: absolute; top: -20px; width: 7px; height: 12px; animation: flutter linear 5 }

@keyframes dusk { from { opacity: 0 } }
@keyframes climb { from { opacity: 0; translate: 0 60px } }
@keyframes cheer { to { translate: 0 -7px } }
@keyframes flutter { to { translate: 40px 1000px; rotate: 1 1 0.4 1440deg } }

@media (max-width: 1259px) {
  .podium { padding-bottom: 0 }
}

@media (prefers-reduced-motion: reduce) {
  .podium, .step, .ours .athlete { animation: none }
  .confetti { display: none }
}
