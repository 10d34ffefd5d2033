.places { position: absolute; inset: auto 0 0; display: flex; }

/* A place is as tall as a vase, and its moves hang below it on the front of the counter. */
.place { position: relative; flex: 1; aspect-ratio: 150 / 134; container-type: inline-size; }

.grip {
  position: absolute;
  inset: 0 6% -20%;
  height: auto;
  padding: 0;
  border: 0;
  border-radius: 16px;
  background: none;
  box-shadow: none;
  cursor: grab;
  touch-action: none;
}

.grip:disabled { cursor: default; }

/* A vase's two moves are the halves of one button, which is no wider than the vase's grip. */
.moves {
  position: absolute;
  inset: 124% 10% auto;
  display: flex;
  justify-content: center;
  gap: 1px;
}

/* A card that stands on the counter's edge, in front of whichever vase is there. */
.number {
  position: absolute;
  bottom: -4px;
  left: 50%;
  width: 1.35em;
  translate: -50%;
  border-radius: 0.25em 0.25em 0 0;
  background: var(--paper);
  box-shadow: 0 0 0 1px #6f4527;
  color: var(--ink);
  font-size: max(0.75rem, 13cqw);
  font-weight: 700;
  line-height: 1.2;
  text-align: center;
  pointer-events: none;
}

.move {
  flex: 0 1 4.2rem;
  min-height: 2.2rem;
  padding: 0;
  border: 0;
  background: var(--paper);
  color: var(--ink);
  font-size: min(0.875rem, 13cqw);
  font-weight: 600;
}

.move:first-child { border-radius: 0.7rem 0 0 0.7rem; }
.move:last-child { border-radius: 0 0.7rem 0.7rem 0; }

/* A hint's move is by itself until its vase is picked up. */
.moves .move:only-child { border-radius: 0.7rem; }

/* Its ring or its glow goes over the other half. */
.move:focus-visible, .move.hinted { z-index: 1; }

.move:hover:enabled { background: var(--gold); }
.move.hinted { background: var(--gold); animation: beckon 1.2s ease-out infinite; }
.move:disabled { opacity: 0.3; }

@keyframes beckon {
  from { box-shadow: 0 0 0 0 var(--gold); }
  to { box-shadow: 0 0 0 12px transparent; }
}
