# Reviews

## 2027-01-09, at a63d152

One bug was found. Moves are given as keys: `1 3` swaps vases 1 and 3, and `1 P 3` pours.

### Bug: an order can be certain with no "Let it climb"

**Input.** Order 7: `1 2`, `1 2`, `2 P 1`, `3 4`, `2 4`, `1 3`, `1 2`, `1 2`. All four vases are now
empty. The first ticket says "Ready", and the second says "Ready in 2".

**The right answer.** The button is there, `L` fills the order in 10 moves, and the sheet's finish is
move 10. README.md calls an order certain "when what's already in the stems will fill it in a known
number of moves, whichever they are", and it and the ticket say that the button is there just then.
Only empty vases are left to swap, and on the page all 36 pairs of moves gave "Filled in 10 moves."

**What it did.** There's no button, and `L` does nothing. The status line says "Pick up a vase.", and
the sheet shows finish 9 and "Too late for move 9: stem 2.", so a game that can't be lost looks lost.
The button comes one move later.

It also happens:

- At par, in order 5, after `2 4`, `1 3`, `1 P 3`, `3 P 4`. The tickets say "Ready in 2" and "Ready in
  1", and all 125 pairs of moves gave "Filled in 6 moves."
- With every vase empty, in order 9 after `1 2`, `1 4`, `1 4`, `1 P 4`, `2 3`, `2 4`, `2 4`, and in
  order 10 after `2 3`, `2 4`, `4 P 3`, `1 P 2`, `1 2`, `2 4`, `1 3`.

### For the owner to decide

- **Should the button also come when the last color is still in the vases?** In order 1, after
  `1 P 3`, `3 P 2`, `3 P 2`, every vase is red and any two moves fill the order. There's no button,
  which README.md allows.
- **Short phones held upright have to scroll to the button.** At 375x553, order 10 has its vases in
  view, but the status line and "Let it climb" are below the screen with no sign of them. At 320x568
  the button is cut off. Both fit at 390x664. The ticket asks for it in view on phones, and the
  shortest upright phone that the tests hold to that is 360x740.
- **A second tab can replace a longer game without a word.** Open order 5 in two tabs, make three
  moves in one and then one in the other, and reload the first. Its three moves are gone. README.md
  says that the latest change is saved.
- **Start over and then a reload loses the game,** since nothing is kept for Redo. It's one key, `S`,
  and doesn't ask. README.md allows that too.
- **When the browser's storage is full, moves aren't saved and nothing says so,** as README.md says.

### What was tried

All on the built page in Chromium, except the walk-ins' and random hints' times, which are from a
native build of the same rules.

- 2,400 random steps, on the 15 orders and 25 walk-ins, against a new model of the rules. They were
  moves, hints, 419 climbs, Undo, Redo, Start over, past columns and reloads. The vases, stems, blooms
  and past sips always agreed.
- A search of the book for positions that any moves fill, which found the bug. The pars of the first
  300 walk-ins were right.
- Walk-ins 1 to 100,000 each took 10 ms at most to make. The slowest of some 44,000 hints at random
  positions took 1.4 s. README.md's slowest took 6 s on the page, and Undo dropped it.
- Double clicks and taps on 13 screens, held keys, keys in a drag or a dialog, Caps Lock, Back and
  Forward, odd addresses up to the largest number, and pictures of the most crowded benches.
- Damaged saves, storage that's blocked or full, and 22 unfinished walk-ins.
- Two tabs. If a script fills two orders in the same instant, one best result is lost. Both are kept
  at 50 ms apart, so no player could do it, and it isn't counted as a bug.

## 2027-01-09, a second look, at 969f936

No new bug was found. The one above is still there.

### For the owner to decide

- **"How to play" can mislead about faint marks.** It says of one, "Air could replace it, if the stem
  drinks only air until its other marks." That's true only if those are the marks that aren't faint.
  In order 2, after `1 2`, `2 3` and Later twice, the row marks a faint red, a faint yellow and a red.
  `2 P 1`, `1 2`, `2 3` drink air, yellow and red. After `1 3` twice, at the finish, the bloom is
  yellow, yellow, red, and the order is spoiled. README.md warns that air can't always replace one
  faint mark alone, but the player isn't told.
- **A hint picks up its vase, so doing what it says can make another move, or none.** Order 12's first
  hint is "Pour vase 2 into vase 1". A tap on vase 1 then swaps them, and a touch screen has no
  preview to warn of it. Order 3's is "Swap vases 2 and 3". Typing `2 3` then puts vase 2 down, picks
  up vase 3 and drops the hint. The lit button works. Neither the help nor README.md says that a hint
  picks up a vase.
- **With a Russian keyboard layout, `1 P 2` swaps and doesn't pour.** The P key is ignored, and so is
  U, but the numbers work. Also, Shift+U, Shift+S and Shift+H do nothing on a US layout, though Shift
  with P, L or W works.
- **Nothing on the page leads back to an unfinished walk-in.** Twenty are kept, but the order book
  lists none, and a new visit opens an order from the book. It takes the browser's history, or
  remembering the number.
- **A light high-contrast theme hides things.** With forced colors, the vases' labels, such as "6 red",
  are cream on white, and the sheet's shading is gone.
- **A small desktop window can cut off the moves.** At 859x561, order 12's Pour buttons are half below
  the window, and the status line with the hint's words is out of sight. The page does scroll.

### What was tried

All on the released page in Chromium, except where it says otherwise. Touch, keyboard layouts and
forced colors were emulated. No real phone, screen reader or other browser was tried.

- 3,750 random steps, on orders and walk-ins, against a new model of the sheet's rules. They were
  clicks, taps and drags, 1,120 hints, Earlier and Later, past columns, Undo and Redo, and 390 of them
  were played with motion on, mostly without waiting for it. The marks, shading, finish, verdict and
  its figures, status line, previews, tickets' captions, tally and number of flecks always agreed. A
  hint that was followed always left one move fewer.
- A search for slow hints, in a native build, which kept whatever change of moves made one slower. It
  covered some 1,200 walk-ins with five well-filled vases. The worst takes 3% more work than
  README.md's slowest, and about 7 s on the page: walk-in 87823 after `5 P 2`, `4 5`, `5 P 3`, `3 1`,
  `5 3`, `2 1`, `5 2`. Over 33 runs of README.md's slowest, 30 of them dropped, the page never paused
  for 40 ms, and the search's memory leveled off at 51 MB.
- The 2,000 pinned walk-ins are the same in JavaScript, by `stet test --js`. Hints and saved games work
  on walk-ins with zero, negative and the largest numbers.
- The sheet by keyboard in a game of 80 moves, and after hiding it or reloading. An order that's filled
  behind the open order book, and leaving the site and coming Back.
- A second finger in a drag, a long press, a flick, the other mouse buttons, the number pad, a French
  layout, an Arabic locale and 24-pixel text.
- Every opening pour's preview for six walk-ins with six stems, on eight screens, and both dialogs on
  six. None was cut off or covered.
