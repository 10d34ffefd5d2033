.shop {
  display: grid;
  grid-template: auto minmax(0, 1fr) / minmax(0, 1fr);
  max-width: 84rem;
  height: 100dvh;
  margin: 0 auto;
  padding: 0 1.25rem 1.25rem;
}

header { display: flex; align-items: center; gap: 0.25rem; padding: 0.6rem 0; }
h1 { margin: 0 auto 0 0; color: var(--paper); font-size: 1.45rem; }
h1 em { color: #ff8fa3; font-weight: 400; }

main {
  display: grid;
  grid-template: "stage brief" auto "stage aside" minmax(0, 1fr) / minmax(0, 1fr) clamp(19rem, 30vw, 24rem);
  gap: 1.1rem 1.5rem;
}

.order { display: contents; }

/* It scrolls by itself if it must, so that the bench stays in view. The padding is for focus rings. */
aside {
  grid-area: aside;
  display: grid;
  grid-template-columns: minmax(0, 1fr);
  align-content: start;
  gap: 0.8rem;
  margin: -0.25rem;
  padding: 0.25rem;
  overflow-y: auto;
}
