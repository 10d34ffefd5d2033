# Carnations Drinking Dye

This is a puzzle in a web page. White carnations stand in vases of dye, and a florist's ticket over
each one shows the bloom that a customer has ordered. You swap vases, or pour one into another, and
after each move every stem drinks. Colors take time to climb a stem, so you have to plan for what
arrives later. There are fifteen orders in the order book, and walk-in customers bring endless more.

It's written in Stet, and needs a browser with WebAssembly.

    stet run --watch    # serves it at http://127.0.0.1:8080
    stet test           # needs Node 22.15 or later, and Chromium
    stet test --scripts # also tries other keyboard layouts, which needs Python 3.10 or later
    stet prove
    stet release        # writes the site to site/dist

## One order, from start to finish

Open http://127.0.0.1:8080/?order=4, and press `S` to start over if you've played it before. The
vases are labeled "3 red", "3 yellow" and "4 blue", and a carnation stands in the middle one. Its
ticket asks for yellow, orange and orange, in that order.

1. Press `1` to pick up the first vase. The status line, below the vases, says "Holding 3 red. Swap
   it with another vase, or pour it in."
2. Press `3` to swap it with the third. That's a move, so the stem drinks from the vase that it
   stands in, and a yellow bead appears at its foot. The labels are "4 blue", "2 yellow" and
   "3 red".
3. Press `3`, `P` and `2` to pour the red into the yellow. The stem drinks the orange that they
   make, which pushes the yellow bead up. The labels are "4 blue", "4 orange" and "empty".
4. Press `1` and `3` to swap the outer vases. The stem drinks orange again, and the yellow opens at
   the heart of the bloom. The ticket says "Ready in 2", and the status line says "It's all on its
   way up. Any 2 moves will finish the order."
5. Press `L`, or the "Let it climb" button, to have those two moves made for you. The bloom ends up
   yellow at the edge and orange inside. You get three stars, and the status line says "Filled in 5
   moves. It can't be done in fewer."
6. Press Enter to go on to the next order.

## The rules

### The basics

- Dye is counted in **measures**, and a vase holds up to 8. The vases and flowers together are the
  **bench**.
- A **move** swaps two vases or pours one into another. There's no move that just waits.
- A pour moves as many measures as fit, and the rest stay behind. It mixes the red, yellow and blue
  pigments, whatever the amounts. Red and yellow make orange, all three make mud, and clear water
  takes on the other color.
- After each move, every stem takes a **sip**, which is one measure from the vase that it stands in.
  If that vase is dry, the sip is **air**, which climbs like a measure but dyes nothing.
- A stem is made of **segments**, and each holds one sip. What leaves the top one goes into the
  petals.
- A bloom shows the last three measures to arrive as **rings**, with the newest at the heart. Clear
  water makes a white ring, and older measures stay as flecks.
- Each half of a split stem drinks for itself, and dyes its own side of the bloom.
- An order is **filled** when every bloom matches its ticket on the same move.
- An order's **par** is the fewest moves that can fill it. Par earns three stars, up to two moves
  more earns two, and anything longer earns one. Undo and hints are free.

### What must always hold

The first three come from the brief. The rest are about the player's aids, which are explained
below.

- Colors travel up a stem in exactly the order they were drunk, one segment per move.
- Every measure is in a vase, a stem or a petal.
- When a vase runs short, the stems drink in a visible fixed order. It's left to right, and stems
  that share a vase are tagged 1st, 2nd and so on.
- Doing just what a hint says, by keys, clicks, taps or a drag, makes the move that it names.
- "Let it climb" is there just when the order is certain, and one press always fills it, in as many
  moves as by hand. Undo straight after a press gives back exactly the position before it.
- The work sheet never rules out a finish that some moves could make, and an order that's called
  spoiled can never be filled.
- A stem that drinks just what its row of the sheet marks is right at the finish.
- The sheet's past columns show exactly what was drunk, also after Undo, Redo and a reload.

### Making a move

Click a vase to take it in hand, and choose Swap or Pour under another. Or drag it onto a vase to
swap, and just above one to pour. Pointing at a move shows what each stem would drink. A press that
slips by under ten pixels is still a click, and a key that changes what's in hand ends a drag.

The vases are numbered from the left, on cards that always stand in front of them. On a keyboard,
`1 3` swaps vases 1 and 3, and `1 P 3` pours, however long you take between the keys. Escape puts a
vase down, `U` undoes, `R` redoes, `S` starts over and `H` asks for a hint.

Each letter works with or without Shift. A Latin letter acts as itself, wherever its key is. A key
that types a letter of another alphabet acts as the US key in its place, unless Ctrl, Alt or Command
is down.

### Hints

- Whenever 10 more moves or fewer can fill the order, a hint names the first move of a shortest way.
  Otherwise it says that there's no way in the next 10 moves, and offers to go back to the latest
  position that has one.
- A hint leaves nothing in hand, so keys, clicks, taps and drags do just what they would without it.
  Its move has a lit button, which makes it in one press.
- Picking up the vase that a hint names first keeps its words and that button. Picking up another
  drops the hint. So does putting a vase down, a move, Undo, Redo, Start over, Escape or another
  order.
- Most hints come at once. If one takes over a tenth of a second, the status line says that the
  florist is thinking, and every control still works. Until it comes, even pressing on a vase drops
  it, and asking again doesn't start it over.

### Let it climb

An order is **certain** when what's in the stems would fill it in some number of moves if they drank
only air from now on, and no choice of moves could make that sooner, later or never. One that still
needs a color from a vase isn't certain, even if it can't help drinking it. Just while it's certain,
the status line counts those moves down, and the button beside it or `L` makes them. At any other
time `L` does nothing.

- The moves are swaps of vases 1 and 2. They count, and have their columns on the work sheet, so the
  stars and the best result are those of finishing by hand. Like any move, they empty the hand and
  drop a hint.
- A press is one step for Undo and Redo. Choosing one of the sheet's columns in the middle of it
  goes back to just after that move, and its moves are then a step each.
- A held `L` or Enter, or a double click, counts once, so none goes on into the next order.

### The work sheet

The sheet has a row for each stem and a column for each move up to the **finish**, which is the move
that you mean to fill the order with. The stems are numbered from the left, and while the sheet is
shown each has a ribbon under its bloom, such as "stem 2". "Work sheet", or `W`, hides or shows it.

**Past columns** have each stem's sips. Choosing one goes back to just after that move, as Undo
would, and choosing the latest takes nothing back. They're one stop for Tab, and the arrow keys move
among them. Pointing at a move previews its sips in the next column, which a long sheet scrolls to
keep in view.

**The finish** is chosen in three ways. Opening an order chooses par, Earlier and Later choose one
move either side of the finish that's shown, and a hint that names a move chooses the end of its
way. Nothing else changes the choice, not even Start over. The sheet shows the finish that's nearest
to the choice, from 1 to 10 moves ahead. While the order is certain or filled, the finish is the
move that fills it, and can't be changed.

**Marks** say what a stem has to drink. It drinks too late in as many of the last columns as it has
segments. Those are shaded, even once they're past, and its other coming columns are open.

An ending of a ticket is its last 0 to 3 colors. It works if drinking just that in the open columns,
and otherwise air, makes the stem's petals right at the finish. The longest that works is marked in
the last open columns, after air if it's under three colors. The stem needs only the shortest, so
the other colors are faint. Air can replace all the faint ones together if the stem drinks only air
before them too, but it can't always replace one alone. If no ending works, the row says "Too late".

**The verdict**, under the sheet, uses no search. It's the first of these that applies:

1. Some stems are too late.
2. The stems need more of a color than the vases could make, trying clear, red, yellow, blue,
   orange, green and violet in turn. The vases could make as much of a color as they have measures
   with no pigment foreign to it, or none if those lack one of its pigments.
3. The stems need more measures than the vases hold.
4. The finish isn't ruled out, which doesn't mean that it can be made.

An unfilled order is **spoiled** when the verdict rules out every finish from 1 to 10 moves ahead.
In place of "Pick up a vase.", the status line then gives the farthest finish's shortage, whether or
not the sheet is shown. Play goes on, and hints keep their words. So does a **dry** bench, which is
an unfilled one with every measure in the petals.

### Addresses, and what the browser keeps

A walk-in's order is made from the number in its address, such as `?walk-in=37`, which keeps its
bouquet and its par for good. An address that names no order opens the first in the book that has no
result.

- The browser keeps your best result for each order in the book. A walk-in has none.
- It keeps whether the work sheet is shown, for all tabs alike, and at first it is. It doesn't keep
  the finish.
- It keeps the moves of every unfinished order in the book, and of the 20 unfinished walk-ins that
  were played last. A move, an Undo or a Redo counts as playing one, and just opening it doesn't.
  The order book says how many moves in each of its orders is.
- A kept game opens where you left it, with nothing in hand. Undo can take back every move, but
  nothing is kept for Redo.
- An order opens afresh if it was left filled or with no moves, or if its saved game can't be read
  or played. If a game can't be saved, play goes on without a notice, and the last one that was
  saved stays.
- If two tabs have the same order open, each keeps its own bench, and the latest change is saved.

### Small windows

In every window of at least 320x550, or at least 568x320, the tickets, the vases, their moves, the
status line and its button are in view together, without scrolling. The picture shrinks to fit, and
a short window has the order's title and tip below the bench or beside it. If the page has been
scrolled down to the Hint button, pressing it brings the bench back into view.

## What's proved

These hold for every order, bench and move. They say nothing of what the page draws, says or saves.

- **A game** opens as its order says, with each stem paired with its own ticket. Only the moves that
  it counts change the bench, once each, and a filled order takes no more.
- **The brief's three rules** hold, and the preview and the tags are worked out by the third.
- **Any two vases can be swapped,** and a pour is allowed just when there's something to pour and
  room for it. A refused move changes nothing.
- **Pours, rings, flecks and stars** follow the rules, and so does whether a bench is filled or dry.
  A dry one stays dry.
- **A countdown,** for an order or a flower, takes just as many moves as it says, whichever they
  are.
- **An order counts as certain** just when air alone would fill it on some move, and on just that
  one whichever moves are made on the way. With three vases or more, that misses none which air
  alone and every run of moves would fill on the same move.
- **Let it climb** acts just on those orders, keeps the earlier moves, and fills the order in as
  many as by hand. Undo gives back exactly the game before, and Redo the filled one.
- **A hint** follows the first rule under "Hints", and gives its way's true length.
- **The verdict** never rules out a possible finish, or calls an order spoiled that could be filled.
- **A row marks** the longest ending that works, with the right colors faint. A stem is right at the
  finish if it drinks the marks, whatever it drinks elsewhere. So is one that drinks a working
  ending early, or just the marks that aren't faint, and otherwise air. One that's too late is
  wrong, whatever it drinks.
- **The sheet** has the sips that were drunk, and the right finish for the one that's chosen.
- **A walk-in's par** is the fewest moves that fill it.
- **A game has moves to keep** just when it's begun and unfilled, and they bring back the same
  bench. Any others open it afresh, or as an unfinished game of just those moves.
- **Recording a result** keeps the better one and touches no other order. The order to begin at is
  the first with none.

Three things are checked as an order opens. Its stems are listed from left to right, each stands at
a vase, and it has two vases to swap.

## What's only tested

Several tests use a plain model of the rules, which shares no code with the game.

- **Everything on the page** is only tested, including which move a click or a key asks for, and
  what's saved or forgotten. Long games are played there and compared with the model after every
  step.
- **Going back** is only tested, but for undoing and redoing "Let it climb". So is dropping a hint,
  and that any answer comes at all.
- **On the sheet,** it's only tested that a finish is ruled out, or an order spoiled, whenever the
  rules say so. So are the verdict's stems and figures, each sip's and mark's column, the shading,
  and what changes the chosen finish.
- **The book's pars** are checked by the model, which tries every run of moves that could be in
  time. Tests also check that every order has three vases, and pin down the first 2,000 walk-ins.
- **Keyboard layouts** are emulated, in six alphabets and Dvorak.
- **The page's fit** is measured for fourteen positions in 161 windows.

Nothing checks how the motion looks, and real times were only measured by hand.

## Known limits

- Stet's pages are experimental. This one has only been tried in Chromium, and never on a real phone
  or with a real screen reader.
- A light high-contrast theme hides the vases' labels and the sheet's shading.
- The "1st" and "2nd" tags on a shared vase are only 6 or 7 pixels high in the least windows.
- A key that types a sign and not a letter is ignored, such as W's key on a Hebrew layout.
- Nothing lists the unfinished walk-ins, so going back to one takes its number or the browser's
  history.
- A game can be lost without a warning, by Start over and then a reload, or by a move in a second
  tab on the same order.
- The slowest hint that's known has taken about seven seconds. It's on walk-in 87823, after `5 P 2`,
  `4 5`, `5 P 3`, `3 1`, `5 3`, `2 1` and `5 2`.

## The code

It's in site/src, unless a path is given.

| Files ending in .stet | What they have |
|-|-|
| dye, vase, stem, bloom, bench, moves, order, game | The basic rules |
| countdown, certain, steps | Countdowns, certain orders and Undo's steps |
| marks, verdict, sheet | What's on the work sheet |
| solver, position, stock, route, hint | The search and its proof |
| catalog, shorthand, invent | The order book, and the walk-ins |
| kept, scores, shelf, shop | What's saved, and the address |
| play, playback, carry, keys | The page's state, and what changes it |
| layout, scene, flowers, carnation, vases, glass, ticket, decoration | The SVG picture |
| worksheet, columns, sheet_scroll, sheet_cursor | The sheet's table |
| app, stage, counter, finish, panel, reference, book, help, narration, wording | The rest of the page |

| Styles | What they have |
|-|-|
| site/style.css | The palette and the dyes' colors |
| site/layouts.css | The layouts, when each applies and why, and the status line's rules |
| Each other .css file | The views in the .stet file of the same name |

| Tests | What they have |
|-|-|
| A .tests file beside a .stet file | Its tests. play.tests has the long games, and stage.tests the fit |
| hint_page.tests, climb.tests | Hints and "Let it climb", on the page |
| player.tests | The page tests' helpers |
| model.tests, random_games.tests | The plain model, and random games |
| test/layouts.py | Other keyboard layouts |

The page uses Stet's look, icons, dialog, tooltips, shortcuts, list_keys, extra/undo,
extra/data_table and extra/sortable's dragging. It leaves out the table's grid, whose cursor is for
cells and not columns, and sortable's lists, which can't swap or pour. It leaves out toasts, since a
message should last as long as its position.
