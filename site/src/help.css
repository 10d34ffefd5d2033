.help { width: min(36rem, 100vw - 1rem); max-width: none; }
h2 { color: var(--paper); font: 700 1.5rem var(--font-heading); outline: none; }
ul { display: grid; gap: 0.6rem; padding: 0; list-style: none; color: #c9dbd0; }
li { margin: 0; }
b { color: var(--paper); }

.arrivals { display: flex; justify-content: center; gap: 1rem; }
figure { flex: 0 1 5.5rem; margin: 0; text-align: center; }
svg { width: 100%; height: auto; }
figcaption { font: italic 0.9rem var(--font-heading); }

h3 { color: var(--paper); font: 700 1.15rem var(--font-heading); }
.legend li { display: grid; grid-template-columns: 24px 1fr; gap: 0.7rem; }
