.stage { position: relative; overflow: hidden; border-radius: 14px }
canvas { display: block; width: 100%; height: clamp(400px, 100dvh - 290px, 760px) }

footer { position: absolute; inset: auto 14px 14px; display: flex; gap: 10px; align-items: end; justify-content: space-between }
.buttons { display: flex; flex-wrap: wrap; gap: 8px; align-items: end; justify-content: end }
.buttons button { white-space: nowrap }
.go { height: 52px; padding-inline: 24px; box-shadow: 0 6px 20px rgb(120 10 20 / 40%); font-size: 1.2rem; font-style: italic; font-weight: 800 }

.call {
  margin: 0;
  padding: 8px 16px;
  border-radius: 10px;
  background: #c81e2e;
  color: white;
  font-size: 1.3rem;
  font-style: italic;
  font-weight: 800;
  animation: pop 0.25s ease-out;
}

@keyframes pop { from { opacity: 0; scale: 0.7 } }
