svg { display: block; width: 100%; overflow: visible; user-select: none; }

.line { stroke: #c9a574; stroke-width: 1.5; opacity: 0.7; }
