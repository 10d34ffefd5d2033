.work-sheet { display: flex; flex-wrap: wrap; gap: 0.4rem; }
p { margin: 0; }
.chooser { display: flex; flex: auto; align-items: center; gap: 0.4rem; }
.aim { flex: auto; font-size: 0.9rem; text-align: right; }
.aim b { color: var(--gold); }
.verdict { width: 100%; color: var(--paper); font-size: 0.9rem; }

#sheet {
  --stems: 78px;
  --row: 29px;
  position: relative;
  width: 100%;
  margin: 0;
  padding: 0;
  border: 1px solid #27443b;
  border-radius: 0.5rem;
  scroll-padding-left: var(--stems);
}

#sheet :is(th, td) {
  min-width: var(--column);
  height: var(--row);
  padding: 0;
  border: 0 solid #27443b;
  border-width: 1px 0 0 1px;
  background: #132b25;
  font-size: 0.8rem;
  text-align: center;
  vertical-align: middle;
  white-space: nowrap;
}

#sheet th[scope="col"] { position: sticky; z-index: 1; height: 26px; border-top: 0; color: #a9c4b6; }
#sheet th:first-child { z-index: 2; width: var(--stems); min-width: var(--stems); padding-left: 0.35rem; border-left: 0; text-align: left; }

/* The next move has room for a mark and a preview side by side. */
#sheet th[aria-current="step"] { min-width: 56px; background: var(--gold); color: var(--ink); font-weight: 700; }

#sheet td.shaded, .shade { background: repeating-linear-gradient(135deg, #06100e 0 4px, #1b3129 4px 6px); }

th button {
  display: block;
  contain: inline-size;
  width: 100%;
  min-height: 25px;
  padding: 0;
  border-radius: 0;
  color: var(--paper);
  text-decoration: underline;
  outline-offset: -2px;
  scale: none;
}

/* A past move's button reaches down over its whole column. */
th button::after { content: ""; position: absolute; inset: 100% 0 auto; height: calc(var(--rows) * var(--row)); }
th button:is(:hover, :focus-visible)::after { background: rgb(255 255 255 / 0.12); }

.stem-number {
  display: inline-grid;
  place-items: center;
  width: 20px;
  height: 20px;
  border: 1.5px solid #cfe6b8;
  border-radius: 50%;
  background: #17573a;
  color: #fff;
  font-weight: 700;
  line-height: 1;
}

svg { margin-left: 0.5rem; vertical-align: middle; }
.late { margin-left: 0.2rem; color: #ff8fa3; font-size: 0.75rem; }

.token {
  box-sizing: border-box;
  display: inline-grid;
  place-items: center;
  width: 24px;
  height: 24px;
  font-size: 0.8rem;
  font-weight: 700;
  line-height: 1;
  vertical-align: middle;
}

.token[data-dye="air"] { --dye: #3a5a50; --on-dye: var(--paper); font-size: 0.7rem; font-weight: 400; }
.token:is([data-kind="drunk"], [data-kind="previewed"]) { border-radius: 50%; background: var(--dye); color: var(--on-dye); }
.token[data-kind="previewed"] { width: 21px; height: 21px; outline: 2px dashed var(--gold); outline-offset: 1px; }

.token[data-kind="needed"], .token[data-kind="faint"] {
  border: 3px solid var(--dye);
  border-radius: 3px;
  background: color-mix(in srgb, var(--dye) 22%, transparent);
  color: #fff;
}

.token[data-kind="faint"] { border: 1.5px dashed var(--dye); background: none; font-weight: 400; opacity: 0.7; }
.token ~ [data-kind="previewed"] { margin-left: 5px; }
