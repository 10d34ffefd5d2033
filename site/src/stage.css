.stage {
  position: relative;
  grid-area: stage;
  display: grid;
  grid-template: minmax(0, 1fr) auto / minmax(0, 1fr);
  overflow: clip;
  border-radius: 1rem;
  background:
    radial-gradient(ellipse 70% 75% at 50% 42%, rgb(120 190 160 / 0.2), transparent),
    repeating-linear-gradient(90deg, #17332c 0 78px, #132b25 78px 80px);
}

.wall { position: relative; z-index: 1; display: grid; place-items: end center; container-type: size; }
.picture { position: relative; width: min(100cqw - 0.5rem, 100cqh * var(--shape), 680px * var(--shape)); }

.counter {
  position: relative;
  display: flex;
  justify-content: center;
  align-items: center;
  gap: 0.7rem;
  height: 8.2rem;
  padding: 4.9rem 0.75rem 0.3rem;
  border-top: 5px solid #b98552;
  background:
    repeating-linear-gradient(1deg, transparent 0 13px, rgb(0 0 0 / 0.06) 13px 15px, transparent 15px 22px),
    linear-gradient(#6f4527, #452915);
}

button { flex: none; border: 0; background: var(--gold); color: var(--ink); font-weight: 700; }
p { margin: 0; color: var(--paper); text-align: center; text-wrap: balance; line-height: 1.3; }

/* The status line keeps one width beside "Let it climb", so that the button stays under the pointer. */
p:has(+ .climb) { flex: 0 1 27rem; }

@media (width < 860px) {
  .stage {
    grid-template-rows: minmax(0, min((100vw - 0.5rem) / var(--shape), max(58dvh, 22rem))) auto;
    min-height: 0;
    max-height: var(--below-header);
    border-radius: 0;
  }

  .picture { width: min(100cqw - 0.5rem, 100cqh * var(--shape)); }
  .counter { height: 10.2rem; padding-top: 6.5rem; font-size: 0.9rem; }
}

/* The longest preview has to fit beside the button. */
@media (width < 560px), (height < 560px) {
  .climb { align-self: stretch; width: 3.6rem; height: auto; padding: 0; font-size: 0.8rem; line-height: 1.1; white-space: normal; }
  p:has(+ .climb) { font-size: 0.8rem; line-height: 1.1; }
}

@media (width >= 560px) and (height < 560px) {
  .stage { position: sticky; top: 0; grid-template-rows: minmax(0, 1fr) auto; height: 100dvh; max-height: none; border-radius: 0; }
  .picture { width: min(100cqw - 0.5rem, 100cqh * var(--shape)); }
  .counter { --depth: clamp(7.2rem, 28dvh, 8.2rem); height: var(--depth); padding: calc(var(--depth) - 2.5rem) 0.5rem 0; font-size: 0.8rem; }
  button { min-height: 2rem; }
  .climb { margin-bottom: 0.2rem; min-height: 0; }
  p { line-height: 1.15; }
}

/* A preview can take three lines in these windows, if it's long or beside the button. */
@media (860px <= width < 1000px) and (height >= 560px) {
  p:has(+ .climb) { font-size: 0.9rem; line-height: 1.1; }
}

@media (560px <= width < 720px) and (height < 560px) {
  p.long, p:has(+ .climb) { font-size: 0.72rem; line-height: 1; }
}
