.pose { transition: translate 0.38s ease-in-out, rotate 0.38s ease-in-out; }
.vase.held { --rim: var(--gold); }
.vase.carried .pose { transition: translate 0.08s, rotate 0.38s ease-in-out; }

.label { fill: var(--paper); font-size: 16px; font-weight: 600; transition: translate 0.38s ease-in-out, fill-opacity 0.2s; }
.label.faded { fill-opacity: 0; }

.stream {
  fill: none;
  stroke: var(--dye);
  stroke-width: 7;
  stroke-linecap: round;
  stroke-dasharray: 1 2;
  opacity: 0.85;
  animation: fall 0.52s linear;
}

@keyframes fall {
  0% { stroke-dashoffset: 1; }
  20%, 80% { stroke-dashoffset: 0; }
  100% { stroke-dashoffset: -1; }
}
