.shadow { fill: rgb(0 0 0 / 0.16); }

.petal {
  fill: var(--dye);
  stroke: color-mix(in oklab, var(--dye) 72%, #2a0a18);
  stroke-width: 0.8;
  stroke-linejoin: round;
  transition: fill 0.5s, stroke 0.5s;
}

/* A color spreads from the heart outward. */
.petal[data-ring="2"] { transition-delay: 0.2s; }
.petal[data-ring="1"] { transition-delay: 0.3s; }
.petal[data-ring="0"] { transition-delay: 0.4s; }

.fleck { fill: var(--dye); stroke: rgb(40 10 24 / 0.35); stroke-width: 0.6; }
