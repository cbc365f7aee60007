.stage { position: relative; min-height: clamp(450px, 100dvh - 290px, 680px); overflow: hidden; border-radius: 14px }
.picture, canvas { position: absolute; width: 100%; height: 100% }

footer { position: absolute; inset: auto 14px 14px; display: flex; gap: 10px; align-items: end; justify-content: space-between }
.buttons { display: flex; flex-wrap: wrap; gap: 8px; align-items: end; justify-content: end }
.buttons :global(button) { white-space: nowrap }

.call {
  margin: 0;
  padding: 8px 16px;
  border-radius: 10px;
  background: #c81e2e;
  color: white;
  font-size: 1.3rem;
  font-style: italic;
  font-weight: 800;
  animation: pop 0.25s ease-out;
}

@keyframes pop { from { opacity: 0; scale: 0.7 } }

/* Where there's no room beside the sled, the cards go under the picture. The picture gives way to
   them, so that the sliders below don't move while one is being dragged. */
@media (max-width: 1259px) {
  .stage { display: flex; flex-direction: column; height: clamp(540px, 100dvh - 290px, 680px); background: var(--panel) }
  .picture { position: relative; flex: 1; height: 0 }
  footer { position: static; gap: 0 }
  .buttons { flex-direction: column; align-items: stretch; padding: 10px }
  .call { margin: 10px }
}

@media (max-width: 640px) {
  .stage { height: 540px; min-height: 0 }
  footer { flex-direction: column; align-items: stretch }
  .buttons { flex-flow: row nowrap }
  .buttons :global(button) { flex: 1; height: 46px; padding-inline: 10px }
  .call { position: absolute; bottom: 66px; font-size: 1.05rem }
}
