.shop {
  display: grid;
  grid-template: auto minmax(0, 1fr) / minmax(0, 1fr);
  max-width: 84rem;
  height: max(100dvh, 38rem);
  margin: 0 auto;
  padding: 0 1.25rem 1.25rem;
}

header { display: flex; align-items: center; gap: 0.25rem; padding: 0.6rem 0; }
h1 { margin: 0 auto 0 0; color: var(--paper); font-size: 1.45rem; }
h1 em { color: #ff8fa3; font-weight: 400; }

main {
  display: grid;
  grid-template: "stage brief" auto "stage aside" minmax(0, 1fr) / minmax(0, 1fr) 19rem;
  gap: 1.1rem 1.5rem;
}

aside { grid-area: aside; display: flex; flex-direction: column; gap: 1.1rem; }

@media (width < 860px) {
  .shop { height: auto; padding: 0 0 1.5rem; }
  header { padding: 0.4rem 0.5rem 0.4rem 1rem; }
  h1 { font-size: 1.1rem; }
  main { grid-template: "brief" "stage" "aside" / minmax(0, 1fr); gap: 0.7rem; }
  aside { padding: 0 1rem; }
}
