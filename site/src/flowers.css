.stalk, .sheen { fill: none; stroke-linecap: round; }
.stalk { stroke: #5f9468; stroke-width: 10; }
.sheen { stroke: #8fbd8c; stroke-width: 2.5; translate: -2px 0; }
.segment { fill: #16302a; stroke: #74a878; stroke-width: 3.5; }
.leaf { fill: #5f9468; }
.calyx { fill: #74a878; stroke: #4c7d57; }

.measure { transition: translate 0.5s ease-in-out; }

.bead circle { fill: var(--dye); stroke: rgb(0 0 0 / 0.3); }
.bead text { fill: var(--on-dye); font-size: 14px; font-weight: 700; }

.stem-number rect { fill: #17573a; stroke: #cfe6b8; stroke-width: 1.5; }
.stem-number text { fill: #fff; font-size: 16px; font-weight: 600; }

.turn rect { fill: var(--paper); }
.turn text { fill: var(--ink); font-size: 12.5px; font-weight: 700; }

.next-sip path { fill: none; stroke: var(--gold); stroke-width: 3; stroke-linecap: round; stroke-linejoin: round; }
.halo { fill: #16302a; stroke: var(--gold); stroke-width: 2; stroke-dasharray: 4 2.7; }
.air { fill: var(--paper); font-size: 14px; }
