# Carnations Drinking Dye

A puzzle in a web page. White carnations stand in vases of dye, and a florist's ticket over each one
shows the bloom that's wanted. A move swaps two vases or pours one into another, and then every stem
drinks. Colors take time to climb, so you have to plan for what arrives later. There are fifteen
orders, each with a par, and walk-in customers whose orders are made from a number in the address.

    stet run --watch    # serves it at http://127.0.0.1:8080
    stet test           # needs Node 22.15 or later, and Chromium
    stet test --scripts # also tries other keyboard layouts, which needs Python 3.10 or later
    stet prove
    stet release        # writes the site to site/dist

It's written in Stet, whose pages are experimental. It needs WebAssembly, and has only been tried in
Chromium.

## Playing

Click a vase, and choose Swap or Pour under another. Or drag it onto a vase to swap, and just above
one to pour. Pointing at a move shows what each stem would drink. On a keyboard, `1` `3` swaps vases
1 and 3, and `1` `P` `3` pours, however long you take between the keys. "How to play" has the other
keys. A press that slips by under ten pixels is still a click, and a key that changes what's in hand
ends a drag. The vases are numbered from the left, on cards that always stand in front of them.

Each letter works with or without Shift. A Latin letter acts as itself, wherever its key is. A key
that types a letter of another alphabet acts as the US key in its place, unless Ctrl, Alt or Command
is down.

Undo and hints are free. Par earns three stars, and up to two moves more earns two.

In every window of at least 320x550, or at least 568x320, the tickets, the vases, their moves, the
status line and its button are in view together, without scrolling. The picture shrinks to fit, and a
short window has the order's title and tip below the bench or beside it. If the page has been
scrolled down to the Hint button, pressing it brings the bench back into view.

### Let it climb

An order is certain when what's in the stems would fill it in some number of moves if they drank only
air from now on, and no choice of moves could make that sooner, later or never. One that still needs
a color from a vase isn't certain, even if it can't help drinking it. Just while it's certain, the
status line counts those moves down, "Let it climb" is beside it, and that button or `L` makes them.
At any other time `L` does nothing.

- The moves are swaps of vases 1 and 2. They count, and have their columns on the work sheet, so the
  stars and the best result are those of finishing by hand. A vase in hand is put down, and a hint is
  dropped.
- A press is one step for Undo and Redo. Choosing a column in the middle of it goes back to just after
  that move, and its moves are then a step each.
- A held `L` or Enter, or a double click, counts once, so none goes on into the next order.

### Hints

- Whenever 10 more moves or fewer can fill the order, a hint names the first move of a shortest way.
  Otherwise it says that there's no way in the next 10 moves, and offers to go back to the latest
  position that has one.
- A hint leaves nothing in hand, so keys, clicks, taps and drags do just what they would without it.
  Its move has a lit button, which makes it in one press. Picking up the vase that it names first
  keeps its words and that button. Picking up another, or putting that one down, drops it.
- Most hints come at once. If one takes over a tenth of a second, the status line says that the
  florist is thinking, and every control still works. Pressing on a vase or picking one up, Undo,
  Redo, Start over, Escape or another order drops it. Asking again doesn't start it over. The slowest
  that's known takes about five seconds, on walk-in 87823 after `5 P 2`, `4 5`, `5 P 3`, `2 5`.

### The work sheet

The sheet has a row for each stem and a column for each move up to the finish, which is the move
that's meant to fill the order. The stems are numbered from the left, and while the sheet is shown
each has a ribbon under its bloom, such as "stem 2". "Work sheet", or `W`, hides or shows it.

- **Past columns** show what each stem drank, or air. Choosing one goes back to just after that move,
  as Undo would, and choosing the latest takes nothing back. They're one stop for Tab, and the arrow
  keys move among them. Pointing at a move previews its sips in the next column, which a long sheet
  scrolls to keep in view.
- **The finish.** Opening an order chooses par, Earlier and Later choose one move either side of the
  finish that's shown, and a hint that names a move chooses the end of its way. Nothing else changes
  the choice, not even Start over. The finish that's shown is the nearest to it from 1 to 10 moves
  ahead. While the order is certain or filled, it's the move that fills it, and can't be changed.
- **Marks.** A stem of L segments drinks too late in the last L columns, which are shaded even once
  they're past. Its other coming columns are open. An ending of its ticket, of 0 to 3 colors, works if
  drinking just that in the open columns, and otherwise air, makes its petals right at the finish.
  The longest that works is marked in the last open columns, after air if it's under three colors.
  The stem needs the shortest, and the other colors are faint. Air can replace all the faint ones
  together if the stem drinks only air before them too, but not always one alone. If no ending works,
  the row says "Too late".
- **The verdict** uses no search, and is the first of these that applies. Some stems are too late.
  The stems need more of a color than the vases could make, trying clear, red, yellow, blue, orange,
  green and violet in turn. They need more measures than the vases hold. The finish isn't ruled out,
  which doesn't mean that it can be made. The vases could make as much of a color as they have
  measures with no pigment foreign to it, or none if those lack one of its pigments.
- **An unfilled order is spoiled** when that rules out every finish from 1 to 10 moves ahead. In place
  of "Pick up a vase.", the status line then gives the farthest finish's shortage, whether or not the
  sheet is shown. Play goes on, and hints and a dry bench keep their words.

### What the browser keeps

- Whether the work sheet is shown, for all tabs alike. It is at first. The finish isn't kept.
- Your best result for each order in the book. A walk-in has none.
- The moves of every unfinished order in the book, and of the 20 unfinished walk-ins that were played
  last. A move, an Undo or a Redo counts as playing one, and just opening it doesn't. The game opens
  where you left it, with nothing in hand. Undo can take back every move, but nothing is kept for
  Redo. The order book says how many moves in each is.
- An order opens afresh if it was left filled or with no moves, or if its saved game can't be read or
  played. If a game can't be saved, play goes on without a notice, and the last one that was saved
  stays.
- If two tabs have the same order open, each keeps its own bench, and the latest change is saved.

A walk-in's address keeps its bouquet and its par for good.

## The rules

From the brief:

- Colors travel up a stem in exactly the order they were drunk, one segment per move.
- Every measure is in a vase, a stem or a petal.
- When a vase runs short, the stems drink in a visible fixed order. It's left to right, and stems
  that share a vase are tagged 1st, 2nd and so on.

Where the brief is silent, the page decides:

- A vase holds 8 measures. A pour moves as many as fit, and the rest stay behind.
- Pouring mixes pigments, whatever the amounts. Red and yellow make orange, all three make mud, and
  clear water takes on the other color.
- A stem in a dry vase draws air, which climbs like a measure but dyes nothing.
- A bloom shows the last three measures to arrive, as rings with the newest at the heart. Clear water
  makes a white ring, and older measures stay as flecks. Each half of a split stem dyes its own side.
- An order is filled when every bloom matches its ticket on the same move. There's no move that just
  waits.

The work sheet must always keep to these:

- It never rules out a finish that some moves could make, and an order that's called spoiled can
  never be filled.
- A stem that drinks just what its row marks is right at the finish.
- Past columns show exactly what was drunk, also after Undo, Redo and a reload.

"Let it climb" must always keep to these:

- The button is there just when the order is certain, and one press always fills it, in as many moves
  as by hand.
- Undo straight after a press gives back exactly the position before it.

Doing just what a hint says, by keys, clicks, taps or a drag, must always make the move that it names.

## What's proved

These hold for every order, bench and move. They're about the game's rules, and stop there. Nothing
is proved about what the page draws, says or saves, which move a click or a key asks for, or that an
answer comes at all, or how soon. Those are only tested. So are Start over, going back to an earlier
move, and Undo and Redo of anything but "Let it climb".

- **Opening.** A game opens with the order's vases, empty stems and white blooms, and each stem is
  paired with its own ticket. From then on, only the moves that it counts change the bench, once each.
- **Measures.** Those in the vases, stems and petals always add up to what the order began with.
- **Climbing.** A move lifts everything in every stem by one segment, and puts the top one in the
  petals. A stem delivers its colors in the order that it drank them.
- **Sharing a vase.** A stem gets a measure just when its vase has one left after the stems ahead of
  it, so none jumps the queue. The preview and the stems' tags are worked out by the same rule.
- **Moves.** Any two vases can be swapped. A pour is allowed just when it's between two vases, with
  something to pour and room for it. It spills nothing, and the mixture has exactly the pigments that
  went in. A refused move changes nothing, and a filled order takes no more moves.
- **Blooms.** A bloom's rings are its last three measures, and its flecks are all the others. An
  order is filled just when every bloom matches its ticket.
- **Countdowns.** When the game counts down N moves for an order or a flower, it takes just N,
  whichever they are.
- **Certain orders.** The game counts an order as certain just when air alone would fill it on some
  move, and whichever moves are made on the way, air alone would still fill it on just that one. On a
  bench of three vases or more, that misses none: if air alone would fill an order on some move, and
  so would every run of moves, then it counts as certain. It's only tested that every order has three.
- **Let it climb** acts just when the game counts the order as certain, and otherwise changes
  nothing. It keeps the moves that were made, and fills the order in just as many more as finishing
  by hand would take. Undoing it gives back exactly the game before, and redoing it gives the filled
  one.
- **A dry bench.** A bench counts as dry just when its order is unfilled and every measure is in the
  petals. It then stays dry.
- **Hints.** If ten moves or fewer can fill the order, a hint names the first move of a shortest way,
  and gives that way's length. Otherwise it counts back to the latest position that has such a way.
  Dropping a hint when the position changes is only tested.
- **The verdict.** The work sheet never rules out a finish that some moves could make, and an order
  that's called spoiled can never be filled. It's only tested that the sheet rules out a
  finish, or calls an order spoiled, whenever its rules say to. So are the stems, the shortage and
  the figures that it names.
- **Marks.** A row marks the longest ending of its ticket that works, and the colors that the shortest
  doesn't need are faint. A stem that drinks what's marked is right at the finish, whatever it drinks
  in the other columns. So is one that drinks a working ending early, with air in the gaps, and one
  that drinks only air but for the marks that aren't faint. A stem that's too late is wrong at the
  finish, whatever it drinks.
- **Past sips and the finish.** A row's past sips are just what its stem drank on each move. The
  finish that's shown follows from the chosen one, as "The work sheet" describes. Which column each
  sip and mark goes in, the shading, and what changes the choice, are only tested.
- **Walk-ins.** A walk-in's order can be filled in the par that's worked out for it, and in no fewer.
- **Kept games.** A game has something to keep just when it has moves and is unfilled. Given those
  moves back, it opens with the same moves and the same bench. Given any others, it opens afresh, or
  as an unfinished game of just those moves. Which walk-ins are forgotten is only tested.
- **Results.** Recording a result keeps the better of it and that order's earlier one, and touches no
  other order. Par earns three stars, up to two moves more earns two, and anything longer earns one.
  The order to begin at is the first that has no result. Which order and how many moves the page
  records are only tested.

## What's checked as it runs

A puzzle's stems have to be listed from left to right, and each has to stand at a vase. Given the
first, it's proved that they drink from left to right. The first is checked when a puzzle is made and
the second when a game opens, so an order that broke either wouldn't open. A puzzle is also checked
for two vases, which "Let it climb" needs to swap.

## What's only tested

Several tests use a plain model of the rules, in model.tests, which shares no code with the game.

- **Par in the book.** The model tries every run of moves that could be in time, for each order.
  Following the hints has to fill an order in par. The model also checks walk-ins' pars and hints,
  beside their proofs.
- **That a walk-in's address keeps its bouquet.** The first 2,000 are pinned down, with four that are
  near the solver's limit, and a few are read back from the page. An order is passed over if the
  solver explores too many positions, so to give hints a new short cut, keep this search for invent.
  It uses only the random numbers that Stet keeps the same between releases, and a claim rules out
  `chance` and `between`.
- **Everything on the page:** the drawing, the tags, the tickets' ticks, the messages, the narration,
  the work sheet, undo, dragging, keys, double clicks, addresses and saving, in one tab and in two.
  Long games are played on the page, with reloads, and compared with the model after every step. Other
  tests measure where things are drawn, and check each step of a move's playback.
- **Keyboard layouts.** test/layouts.py presses every letter on the built page, in six alphabets and
  on a Dvorak layout, with and without Shift. The layouts are emulated.
- **That nothing is hidden.** Every segment of every stem is in view on each shape of bench that an
  order can have, clear of the stems' ribbons, and so is everything on the counter in 72 sizes of
  window. Each dye's shade is nearer to its own color than to any other dye's.
- **That it fits the screen.** In 80 windows, from the least that are allowed and on both sides of each
  size where the layout changes, orders 1, 5 and 15 have their tickets, vases, numbers, moves and
  status line in view together, the first two with "Let it climb". Their writing has a least size,
  and two of the longest previews fit. On twelve screens, the labels are clear of the counter's edge,
  each vase's two moves are apart from the next pair, and order 11's page doesn't scroll sideways. At
  1280x800, order 15's sheet is in view too, and in a game of 12,000 moves the sheet keeps the next
  one in view.

Nothing checks how the motion between steps looks, and the page hasn't been tried with a real screen
reader. A page test's clock is simulated, so how long a hint or a move really takes was measured by
hand.

## The code

It's all in site/src.

| Files | What they have |
|-|-|
| dye, vase, stem, bench, bloom, order, certain, game, steps, kept, scores | The rules and their claims, with no vars or views |
| marks, verdict, sheet | What's on the work sheet, and its claims. The verdict counts as the search does |
| solver, position, stock, hint | The search, which runs as Wasm for a hint |
| route | What it means to fill an order, and the proof that the search loses no route |
| invent, catalog | The orders |
| play, playback, carry, keys, shop, shelf | The page's state, and the ways to change it |
| layout, scene, flowers, carnation, vases, glass, ticket, decoration | The SVG picture |
| app, stage, counter, finish, panel, worksheet, reference, book, help, narration, wording | The HTML around it |

It uses Stet's look, icons, dialog, tooltips, shortcuts, list_keys, extra/undo, extra/data_table, and
extra/sortable's dragging. It leaves out the data table's grid, whose cursor is for editing cells,
where the sheet has whole columns to choose. It leaves out extra/sortable's lists, which shift the
other rows along where a swap mustn't, and have no way to pour. It leaves out toasts, since each
message is about the position on the bench and should stay for as long as that does.

A hint is searched for a little at a time and not in a worker, which would have to be fetched and
started first. Games are kept with `Storage`, since a slot has one key for all orders, and `records`
aren't there at once when the page opens. The sheet draws only the columns near those in view, so
that a move is still quick after thousands.
