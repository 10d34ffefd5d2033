@import "stet/look";
@import "./layouts.css";

@palette { color: #2f8f6b }

/* The shop is always dark, since white flowers need something to stand against. */
:root {
  color-scheme: dark;
  --background: light-dark(#fff, #0e1f1b);
  --paper: #f7efdd;
  --ink: #33291f;
  --gold: #f2cb6e;
  --font-heading: "Iowan Old Style", "Palatino Linotype", Palatino, Georgia, serif;
}

[data-dye="clear"] { --dye: #fffdf6; --on-dye: #4a4238; }
[data-dye="red"] { --dye: #e02d4b; --on-dye: #fff; }
[data-dye="yellow"] { --dye: #ffdd45; --on-dye: #3d3000; }
[data-dye="blue"] { --dye: #2f78e8; --on-dye: #fff; }
[data-dye="orange"] { --dye: #ff8d29; --on-dye: #3a1c00; }
[data-dye="green"] { --dye: #4ecb68; --on-dye: #062b10; }
[data-dye="violet"] { --dye: #a24fd8; --on-dye: #fff; }
[data-dye="mud"] { --dye: #82603f; --on-dye: #fff; }

svg text { text-anchor: middle; dominant-baseline: central; }

@media (prefers-reduced-motion: reduce) {
  * { animation: none !important; transition: none !important; }
}
