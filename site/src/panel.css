p, h2, blockquote { margin: 0; }

.brief { grid-area: brief; display: grid; gap: 0.35rem; }
.kicker { color: var(--gold); font-size: 0.75rem; letter-spacing: 0.12em; text-transform: uppercase; }
h2 { color: var(--paper); font: 700 1.7rem/1.1 var(--font-heading); }

blockquote {
  padding: 0;
  border: 0;
  color: #c9dbd0;
  font: italic 1.05rem/1.3 var(--font-heading);
}

.tip { margin-top: 0.4rem; padding-left: 0.7rem; border-left: 2px solid var(--gold); font-size: 0.9rem; }

.controls { display: grid; gap: 0.6rem; }
.score { display: flex; justify-content: space-between; align-items: baseline; }
.made { color: var(--paper); font: 700 1.6rem var(--font-heading); }
.par { color: var(--gold); font-weight: 600; }
.buttons { display: grid; grid-template-columns: 1fr 1fr; gap: 0.4rem; }
