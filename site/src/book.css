.book { width: min(58rem, 100vw - 1rem); max-width: none; }
header, footer { display: flex; flex-wrap: wrap; justify-content: space-between; align-items: center; gap: 0.5rem; }
h2 { margin: 0; color: var(--paper); font: 700 1.5rem var(--font-heading); }
p { margin: 0; color: #a9c4b6; }

ul {
  display: grid;
  grid-template-columns: repeat(auto-fill, minmax(9.4rem, 1fr));
  gap: 0.5rem;
  margin: 0.8rem 0;
  padding: 0;
  list-style: none;
}

li { margin: 0; }

.entry {
  display: grid;
  align-content: start;
  justify-items: center;
  gap: 0.2rem;
  width: 100%;
  height: 100%;
  padding: 0.7rem 0.3rem;
  border: 1px solid transparent;
  border-radius: 0.7rem;
  background: #1b3a32;
  text-align: center;
}

.entry:hover { background: #244a40; }
.entry[aria-current] { border-color: var(--gold); }
svg { width: 100%; height: auto; }
.title { color: var(--paper); font: 600 0.92rem var(--font-heading); }
small { color: #a9c4b6; }
.stars { color: var(--gold); letter-spacing: 0.08em; }
.unfinished { padding: 0.05rem 0.55rem; border-radius: 1rem; background: var(--gold); color: var(--ink); font-size: 0.78rem; font-weight: 600; }
