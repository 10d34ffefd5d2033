.shop {
  display: grid;
  grid-template: auto minmax(0, 1fr) / minmax(0, 1fr);
  max-width: 84rem;
  height: 100dvh;
  margin: 0 auto;
  padding: 0 1.25rem 1.25rem;
}

header { display: flex; align-items: center; gap: 0.25rem; padding: 0.6rem 0; }
h1 { margin: 0 auto 0 0; color: var(--paper); font-size: 1.45rem; }
h1 em { color: #ff8fa3; font-weight: 400; }

main {
  display: grid;
  grid-template: "stage brief" auto "stage aside" minmax(0, 1fr) / minmax(0, 1fr) clamp(19rem, 30vw, 24rem);
  gap: 1.1rem 1.5rem;
}

.order { display: contents; }

/* It scrolls by itself if it must, so that the bench stays in view. The padding is for focus rings. */
aside {
  grid-area: aside;
  display: grid;
  grid-template-columns: minmax(0, 1fr);
  align-content: start;
  gap: 0.8rem;
  margin: -0.25rem;
  padding: 0.25rem;
  overflow-y: auto;
}

@media (width < 860px) {
  .shop { --below-header: calc(100svh - 3.6rem); height: auto; padding: 0 0 1.5rem; }
  header { padding: 0.4rem 0.5rem 0.4rem 1rem; }
  h1 { font-size: 1.1rem; }
  main { grid-template: "stage" "brief" "aside" / minmax(0, 1fr); gap: 0.7rem; }
  aside { margin: 0; padding: 0 1rem; overflow: visible; }
}

/* The brief goes above the stage only where the picture can shrink to fit them both and still be read.
   A phone's picture can shrink further, since its writing is larger. See flowers.css. */
@media (width < 560px) and (height >= 640px), (width < 860px) and (height >= 800px) {
  main { grid-template: "order" "aside" / minmax(0, 1fr); }
  .order { display: flex; flex-direction: column; gap: inherit; max-height: var(--below-header); }
}

/* In a short window, as on a phone on its side, the stage has the whole height, and the rest scrolls beside it. */
@media (width >= 560px) and (height < 560px) {
  .shop {
    grid-template: "stage header" auto "stage brief" auto "stage aside" 1fr / minmax(0, 1fr) clamp(13.5rem, 33vw, 19rem);
    height: auto;
    padding: 0;
  }

  main { display: contents; }
  header { grid-area: header; gap: 0; padding: 0.2rem 0.2rem 0.2rem 1rem; }
  h1 { font-size: 1rem; line-height: 1.1; }
  .wide-only { display: none; }
  aside { margin: 0; padding: 0.5rem 1rem 1rem; overflow: visible; }
}
