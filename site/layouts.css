/* Every rule that depends on the window's size is in this sheet. A window has one of three layouts.

   Layout     When                      Why
   Wide       At least 860x560.         The bench and all that's beside it fit, so the page doesn't scroll.
   Sideways   At least 560 wide, and    There's no height to spare, as on a phone on its side. The stage has
              under 560 high.           all of it, and the rest scrolls to its right.
   Upright    Any other window.         There's no room beside the stage, so the page is one column.

   Each view's own sheet is written for Wide, and the sections below change that.

   Compact         Upright and Sideways alike.
   Upright
   Tall upright    Upright, with room for the order's title and tip above the stage.
   Sideways
   Small picture   Under 560 wide or under 700 high, in any layout.
   Status line     All of its rules, for every layout.

   The views' sheets come after this one, so a rule that changes theirs names a parent, to outweigh it.
   One more width is in the code: `narrow_window`, in sheet_scroll.stet, says how far the sheet scrolls. */

/* Compact. The bench needs the room, so the brief is shorter, and the stage runs to the window's edge. */
@media (width < 860px), (height < 560px) {
  .shop .brief { padding: 0 1rem; }
  .brief h2 { font-size: 1.35rem; }
  .brief blockquote { display: none; }
  .brief .tip { margin: 0; font-size: 0.85rem; }
  .shop aside { margin: 0; overflow: visible; }
  .shop .stage { border-radius: 0; }
  .stage .picture { width: min(100cqw - 0.5rem, 100cqh * var(--shape)); }

  /* Only these layouts have room on the counter for two rows of moves. */
  @container (width < 100px) {
    .place .moves { flex-direction: column; }
    .place .move { flex: none; font-size: min(0.875rem, 23cqw); }
    .place .move:first-child { border-radius: 0.55rem 0.55rem 0 0; }
    .place .move:last-child { border-radius: 0 0 0.55rem 0.55rem; }
  }
}

/* Upright. The picture shrinks until the whole stage fits below the header, and the brief comes next. */
@media (width < 560px), (width < 860px) and (height >= 560px) {
  body .shop { --below-header: calc(100svh - 3.6rem); height: auto; padding: 0 0 1.5rem; }
  .shop > header { padding: 0.4rem 0.5rem 0.4rem 1rem; }
  .shop h1 { font-size: 1.1rem; }
  .shop main { grid-template: "stage" "brief" "aside" / minmax(0, 1fr); gap: 0.7rem; }
  .shop aside { padding: 0 1rem; }

  .shop .stage {
    grid-template-rows: minmax(0, min((100vw - 0.5rem) / var(--shape), max(58dvh, 22rem))) auto;
    min-height: 0;
    max-height: var(--below-header);
  }

  /* The counter is deeper, since it may have large labels above two rows of moves. */
  .stage .counter { height: 10.2rem; padding-top: 6.5rem; font-size: 0.9rem; }
  .counter .finish { top: 3.4rem; }
}

/* Tall upright. The brief goes above the stage only where the picture can shrink to fit them both and
   still be read. A phone's picture can shrink further, since it has the small picture's large writing. */
@media (width < 560px) and (height >= 640px), (width < 860px) and (height >= 800px) {
  .shop main { grid-template: "order" "aside" / minmax(0, 1fr); }
  .shop .order { display: flex; flex-direction: column; gap: inherit; max-height: var(--below-header); }
}

/* Sideways. */
@media (width >= 560px) and (height < 560px) {
  body .shop {
    grid-template: "stage header" auto "stage brief" auto "stage aside" 1fr / minmax(0, 1fr) clamp(13.5rem, 33vw, 19rem);
    height: auto;
    padding: 0;
  }

  .shop main { display: contents; }
  .shop > header { grid-area: header; gap: 0; padding: 0.2rem 0.2rem 0.2rem 1rem; }
  .shop > header .wide-only { display: none; }
  .shop h1 { font-size: 1rem; line-height: 1.1; }
  .shop aside { padding: 0.5rem 1rem 1rem; }

  /* A touch screen's roomier buttons wouldn't fit beside the stage of a small phone. */
  .controls .buttons button { padding-inline: 0.25rem; }

  .shop .stage { position: sticky; top: 0; height: 100dvh; }
  .stage .counter { --depth: clamp(7.2rem, 28dvh, 8.2rem); height: var(--depth); padding: calc(var(--depth) - 2.5rem) 0.5rem 0; font-size: 0.8rem; }
  .counter > button { min-height: 2rem; }
  .counter > .climb { margin-bottom: 0.2rem; min-height: 0; }
  .place .move { min-height: 1.7rem; }
}

/* Small picture. Its beads and its writing are as large as there's room for. */
@media (width < 560px), (height < 700px) {
  .picture .bead { scale: 1.2; }
  .picture .bead text { font-size: 20px; }
  .picture .turn text { font-size: 16px; letter-spacing: -0.04em; }
  .picture .air { font-size: 21px; }
  .picture .stem-number rect { stroke: #17573a; }
  .picture .stem-number text { font-size: 22px; font-weight: 400; letter-spacing: -0.04em; }
  .picture .caption { font-size: 20px; }
  .picture .label { font-size: 25px; }

  /* A tick moves off its larger letter, and the moves make way for the larger labels. */
  .picture .tick { translate: 4px 2px; }
  .place .moves { top: 135%; }
}

/* Status line. Its type is the counter's, which is 1rem in Wide, 0.9rem in Upright and 0.8rem in Sideways.
   The counter doesn't grow, so the type is smaller where a preview could take three lines. That's beside
   "Let it climb", or when stage.stet calls the line `long`. No window is in two of the four cases below. */
.status-line { margin: 0; color: var(--paper); text-align: center; text-wrap: balance; line-height: 1.3; }

/* It keeps one width beside the button, so that the button stays under the pointer. */
.status-line:has(+ .climb) { flex: 0 1 27rem; }

/* The narrowest of Wide. */
@media (860px <= width < 1000px) and (height >= 560px) {
  .status-line:has(+ .climb) { font-size: 0.9rem; line-height: 1.1; }
}

/* The narrowest of Upright. */
@media (width < 560px) {
  .status-line:has(+ .climb) { font-size: 0.8rem; line-height: 1.1; }
}

/* Sideways, but for its narrowest. */
@media (width >= 720px) and (height < 560px) {
  .status-line { line-height: 1.15; }
  .status-line:has(+ .climb) { line-height: 1.1; }
}

/* The narrowest of Sideways. */
@media (560px <= width < 720px) and (height < 560px) {
  .status-line { line-height: 1.15; }
  .status-line.long, .status-line:has(+ .climb) { font-size: 0.72rem; line-height: 1; }
}

/* In those last three, the button stacks its words, to leave the line more room. */
@media (width < 560px), (height < 560px) {
  .counter > .climb { align-self: stretch; width: 3.6rem; height: auto; padding: 0; font-size: 0.8rem; line-height: 1.1; white-space: normal; }
}
