.stage { position: relative; min-height: clamp(400px, 100dvh - 290px, 680px); overflow: hidden; border-radius: 14px }
canvas { position: absolute; width: 100%; height: 100% }

footer { position: absolute; inset: auto 14px 14px; display: flex; gap: 10px; align-items: end; justify-content: space-between }
.buttons { display: flex; flex-wrap: wrap; gap: 8px; align-items: end; justify-content: end }
.buttons button { white-space: nowrap }
.go { height: 52px; padding-inline: 24px; box-shadow: 0 6px 20px rgb(120 10 20 / 40%); font-size: 1.2rem; font-style: italic; font-weight: 800 }

.call {
  margin: 0;
  padding: 8px 16px;
  border-radius: 10px;
  background: #c81e2e;
  color: white;
  font-size: 1.3rem;
  font-style: italic;
  font-weight: 800;
  animation: pop 0.25s ease-out;
}

@keyframes pop { from { opacity: 0; scale: 0.7 } }

/* On a phone the cards go under the picture. The picture gives way to them, so that the sliders
   below don't move while one is being dragged. */
@media (max-width: 640px) {
  .stage { display: flex; flex-direction: column; height: 540px; min-height: 0; background: var(--panel) }
  canvas { position: static; flex: 1; height: 0 }
  footer { position: static; flex-direction: column; gap: 0; align-items: stretch }
  .buttons { flex-wrap: nowrap; padding: 10px }
  .buttons button { flex: 1; height: 46px }
  .call { position: absolute; bottom: 76px; left: 10px; font-size: 1.05rem }
}
