.glass { fill: rgb(210 240 235 / 0.1); }
.base { fill: rgb(210 240 235 / 0.35); }
.edge, .mark, .shine { fill: none; stroke-linecap: round; stroke-linejoin: round; }
.edge { stroke: var(--rim, rgb(220 245 240 / 0.75)); stroke-width: 2.5; }
.mark { stroke: rgb(255 255 255 / 0.55); stroke-width: 1.5; }
.shine { stroke: rgb(255 255 255 / 0.45); stroke-width: 4; }

.water { opacity: 0.84; transition: translate 0.5s ease-in-out, rotate 0.38s ease-in-out, opacity 0.45s; }
.water rect { fill: var(--dye); transition: fill 0.45s; }
.water[data-dye="clear"] { --dye: #cfe9ee; opacity: 0.42; }
.water.gone { opacity: 0; }
.water .surface { fill: rgb(255 255 255 / 0.45); }
