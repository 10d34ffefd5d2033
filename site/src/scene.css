svg { display: block; width: 100%; overflow: visible; user-select: none; }

.vase { transition: translate 0.4s ease-in-out; }
.vase.held { --rim: var(--gold); filter: drop-shadow(0 0 9px rgb(242 203 110 / 0.7)); }

.line { stroke: #c9a574; stroke-width: 1.5; opacity: 0.7; }
