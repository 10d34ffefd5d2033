section { display: grid; gap: 0.45rem; padding-top: 0.9rem; border-top: 1px solid #27443b; }
h3 { margin: 0; color: #a9c4b6; font-size: 0.8rem; font-weight: 600; }
ul { margin: 0; padding: 0; list-style: none; font-size: 0.85rem; }
li { margin: 0; }

.in-vases { --part: #8fc7d6; }
.in-stems { --part: #8fbd8c; }
.in-petals { --part: #ff8fa3; }

.bar { display: flex; height: 0.5rem; overflow: hidden; border-radius: 1rem; }
.bar span { background: var(--part); transition: flex-grow 0.5s; }
.tally ul { display: flex; justify-content: space-between; }
.tally li { color: var(--part); }

/* It has two columns, or one where two don't fit. */
.mixtures ul { display: grid; grid-template-columns: repeat(auto-fit, minmax(max(6.8rem, 40%), 1fr)); gap: 0.4rem; }
.mixtures li { display: flex; justify-self: start; align-items: center; gap: 0.3rem; }

.swatch {
  display: grid;
  place-items: center;
  width: 1.45rem;
  height: 1.45rem;
  border-radius: 50%;
  background: var(--dye);
  color: var(--on-dye);
  font-weight: 700;
}
