.stage {
  position: relative;
  grid-area: stage;
  display: grid;
  grid-template: minmax(0, 1fr) auto / minmax(0, 1fr);
  overflow: clip;
  border-radius: 1rem;
  background:
    radial-gradient(ellipse 70% 75% at 50% 42%, rgb(120 190 160 / 0.2), transparent),
    repeating-linear-gradient(90deg, #17332c 0 78px, #132b25 78px 80px);
}

.wall { position: relative; z-index: 1; display: grid; place-items: end center; container-type: size; }
.picture { position: relative; width: min(100cqw - 0.5rem, 100cqh * var(--shape), 680px * var(--shape)); }

.counter {
  position: relative;
  display: flex;
  justify-content: center;
  align-items: center;
  gap: 0.7rem;
  height: 8.2rem;
  padding: 4.9rem 0.75rem 0.3rem;
  border-top: 5px solid #b98552;
  background:
    repeating-linear-gradient(1deg, transparent 0 13px, rgb(0 0 0 / 0.06) 13px 15px, transparent 15px 22px),
    linear-gradient(#6f4527, #452915);
}

button { flex: none; border: 0; background: var(--gold); color: var(--ink); font-weight: 700; }
