# Carnations Drinking Dye

A puzzle in a web page. White carnations stand in vases of dye, and a florist's ticket over each one
shows the bloom that's wanted. A move swaps two vases or pours one into another, and then every stem
drinks. Colors take time to climb, so you have to plan for what arrives later. There are fifteen
orders, each with a par, and walk-in customers whose orders are made from a number in the address.

    stet run --watch    # serves it at http://127.0.0.1:8080
    stet test           # needs Node 22.15 or later, and Chromium
    stet prove
    stet release        # writes the site to site/dist

It's written in Stet, whose pages are experimental. It has only been tried in Chromium.

## Playing

Click a vase, and choose Swap or Pour under another. Or drag it onto a vase to swap, and just above
one to pour. Pointing at a move shows what each stem would drink. On a keyboard, `1` `3` swaps vases
1 and 3, and `1` `P` `3` pours. "How to play" has the other keys.

Undo and hints are free. A hint names a best move, or offers to go back to where it can find one.
Its search is limited, so it can miss a way that exists. Par earns three stars, and up to two moves
more earns two. The browser keeps your best result for each order in the book, but not a walk-in's
result or a game in progress.

## The rules

From the brief:

- Colors travel up a stem in exactly the order they were drunk, one segment per move.
- Every measure is in a vase, a stem or a petal.
- When a vase runs short, the stems drink in a visible fixed order. It's left to right, and stems
  that share a vase are tagged 1st, 2nd and so on.

Where the brief is silent, the page decides:

- A vase holds 8 measures. A pour moves as many as fit, and the rest stay behind.
- Pouring mixes pigments, whatever the amounts. Red and yellow make orange, all three make mud, and
  clear water takes on the other color.
- A stem in a dry vase draws air, which climbs like a measure but dyes nothing.
- A bloom shows the last three measures to arrive, as rings with the newest at the heart. Clear water
  makes a white ring, and older measures stay as flecks. Each half of a split stem dyes its own side.
- An order is filled when every bloom matches its ticket on the same move. There's no move that just
  waits.

## What's proved

These hold for every bench and every move, in any call that returns.

- The measures in the vases, stems and petals always add up to what the bench began with.
- A move lifts everything in every stem by one segment, and puts the top one in the petals. Over any
  number of sips, a stem delivers its colors in the order that it drank them.
- A stem gets a measure just when its vase holds more than there are stems ahead of it there, so none
  jumps the queue. The preview's list of sips follows the same rule.
- Any two vases can be swapped. A pour is allowed just when there's something to pour and room for
  it. It spills nothing, and the mixture has exactly the pigments that went in.
- A refused move changes nothing, one that's made counts once, and a filled order takes no more.
- A bloom's rings are its last three measures, and the test for a filled order passes just when they
  all match the rings that it's given.
- Recording a result never loses another, or replaces a better one.

## What's only tested

- **Par and hints.** The solver is compared with trying every run of moves on small benches. It then
  checks the par of each order in the book and of a sample of walk-ins, and that following the hints
  fills them.
- **Setting up an order,** including that its stems are listed from left to right and are paired with
  the right tickets.
- **Everything on the page:** the drawing, the tickets' ticks and countdowns, the messages, undo,
  dragging, keys, addresses and saving. Page tests read these back. They check each step of a move's
  playback, but not how the motion between the steps looks.

## The code

It's all in site/src.

| Files | What they have |
|-|-|
| dye, vase, stem, bench, bloom, order, game, scores | The rules and their claims, with no vars or views |
| solver, hint, invent, catalog | The search, and the orders |
| play, playback, carry, keys, shop | The page's state, and the ways to change it |
| layout, scene, flowers, carnation, vases, glass, ticket, decoration | The SVG picture |
| app, stage, counter, finish, panel, reference, book, help, narration, wording | The HTML around it |

It uses Stet's look, icons, dialog, tooltips, shortcuts, extra/undo, and extra/sortable's dragging.
It leaves out extra/sortable's lists, which shift the other rows along where a swap mustn't, and have
no way to pour. It leaves out toasts, since each message is about the position on the bench and
should stay for as long as that does.
