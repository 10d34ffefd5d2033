.thread { stroke: rgb(247 239 221 / 0.3); stroke-width: 1.5; stroke-dasharray: 1 6; stroke-linecap: round; }
.shadow { fill: rgb(0 0 0 / 0.22); translate: 2px 4px; }
.paper { fill: #e6d3ad; transition: fill 0.4s 0.5s; }
.ready .paper { fill: #cfe6b8; }
.peg { fill: #b98552; stroke: #6f4527; }
.caption { fill: var(--ink); font: italic 600 16px var(--font-heading); }

circle.tick { fill: #17573a; stroke: #e6d3ad; }
path.tick { fill: none; stroke: #fff; stroke-width: 1.8; stroke-linecap: round; stroke-linejoin: round; }
