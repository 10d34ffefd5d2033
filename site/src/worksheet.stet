// Draws the work sheet, with its finish above it and its verdict below.
import fields
import icons { Icon }
import storage
import extra/data_table
import widgets/list_keys
import ./carnation { Carnation }
import ./narration { half_of }
import ./order { Order }
import ./play
import ./sheet { Cell, Row, Sheet, finish_range }
import ./stem { Sip, sip_name }
import ./wording

live sheet = Sheet(play.game, play.chosen_finish)

live showing = storage.slot("carnations.sheet", true, shows_notice: false)
pub live is_shown = @showing.value

pub fn toggle() { @showing.set(not @is_shown) }

// It takes the focus when a control in it is hidden or disabled.
pub view WorkSheet() {
  <section class="work-sheet" aria-labelledby="sheet-toggle" tabindex="-1">
    <button id="sheet-toggle" class="small" aria-expanded={@is_shown} on.click={toggle()}>
      <Icon name={if @is_shown { icons.chevron_down } else { icons.chevron_right }}/>"Work sheet"
    </button>
    if @is_shown {
      <FinishChooser/>
      <Grid/>
      <p class="verdict" aria-live="polite">
        if @sheet.verdict is some(verdict) { {wording.ruling(verdict, @sheet.finish)} }
      </p>
    }
  </section>
}

view FinishChooser() {
  (soonest, latest) = finish_range(play.game)
  finish = @sheet.finish

  <div class="chooser" role="group" aria-label="The finish">
    <p class="aim">"Finish: move " <b>{finish}</b></p>
    <button class="small" disabled={finish == soonest} on.click={play.choose_finish(finish - 1)}>
      "Earlier"
    </button>
    <button class="small" disabled={finish == latest} on.click={play.choose_finish(finish + 1)}>
      "Later"
    </button>
  </div>
}

// Which part of which flower a row is for. Its cells are all drawn here, and not by the table.
data Line { flower: Size, side: Size }
Line is fields.Fields

fn id_of(line: Line) -> Text { "{line.flower}.{line.side}" }

fn lines_of(order: Order) -> List<Line> {
  var lines = List<Line>()
  for index, flower in order.flowers {
    for side in 0..flower.parts.size { lines.push(Line { flower: index, side }) }
  }

  lines
}

fn column(name: Str) -> data_table.Column {
  data_table.column(name, name, sortable: false, has_data: false)
}

// In pixels, whenever there are enough columns to scroll.
const column_width = 32

// A long game has only the columns drawn that are this near to the sheet's left edge. That's more
// than the widest sheet has in view.
const reach = 30

view Grid() {
  // How many columns have been scrolled out of view.
  var passed = 0

  // The past column that the arrow keys have come to.
  var cursor = 0

  live first = max(1, min(@passed, @sheet.finish) - reach)
  live last = min(@passed + reach, @sheet.finish)
  live tab_stop = min(max(@cursor, @first), min(@last, @sheet.moves_made))
  live lines = lines_of(play.game.puzzle.order)
  live columns = [column("Stem"), column("before")]
    + List.filled_by(@last - @first + 1, index => column("{@first + index}"))
    + [column("after")]
  live table = data_table.table(@lines, id_of, @columns)

  // The next move comes after the two latest, or after one where the sheet may be very narrow.
  task follow_next_move {
    restart on (play.game.puzzle.customer, @sheet.moves_made, @sheet.finish, play.aim)

    @cursor = @sheet.moves_made
    loop {
      width = Window.size().0
      @passed = max(0, @sheet.moves_made - if width < 720 { 1 } else { 2 })
      Window.scroll("sheet", @passed * column_width, 0)

      // A phone's height changes as its page scrolls, which is no reason to move the sheet.
      while Window.size().0 == width { await Window.wait_for(["resize"]) }
    }
  }

  fn move_cursor(from: Int, event: KeyEvent) {
    step = list_keys.move_for(event.key, :row) else return
    index = list_keys.item_after(step, from - 1, @sheet.moves_made, :stop, _ => true) else return
    event.prevent_default()
    (@passed, @cursor) = (index, index + 1)
    Window.focus("column-{@cursor}")
  }

  <data_table.Table
    id="sheet"
    class="pin-first"
    style.--rows={@lines.size}
    style.--column="{column_width}px"
    table={@table}
    label="What each stem drinks, by move"
    cards={false}
    on.scroll={@passed = (event.left / F64(column_width)).to_int_clamped(0, @sheet.finish)}
  >
    view header(_, it) {
      match (it.field, it.field.to_int()) {
        (_, some(move)) if move > @sheet.moves_made => <ComingHeader move={move}/>
        (_, some(move)) => <th scope="col" aria-label="Move {move}">
          <button
            id="column-{move}"
            aria-label="Go back to just after move {move}"
            tabindex={if move == @tab_stop { 0 } else { -1 }}
            on.click={play.go_back_to(move)}
            on.keydown={move_cursor(move, event)}
          >
            {move}
          </button>
        </th>
        ("before", _) => <Gap columns={@first - 1}/>
        ("after", _) => <Gap columns={@sheet.finish - @last}/>
        else => <th scope="col">{it.label}</th>
      }
    }
    view row(stem, line) {
      row = @sheet.rows[stem]
      <tr data-row={stem + 1}>
        <StemHeader number={stem + 1} line={line.record} is_late={row.marks is none}/>
        <Gap columns={@first - 1}/>
        for move in @first..=@last key move {
          <Entry cell={row.cell(move)} is_shaded={row.is_shaded(move, @sheet.finish)}>
            if move == @sheet.moves_made + 1 { <Preview stem={stem}/> }
          </Entry>
        }
        <Gap columns={@sheet.finish - @last}/>
      </tr>
    }
  </data_table.Table>
}

// Takes the room of columns that aren't drawn.
view Gap(columns: Int) {
  if columns > 0 {
    <td aria-hidden="true" style.min-width="{columns * column_width}px"></td>
  }
}

view ComingHeader(move: Int) {
  <th scope="col" aria-current={if move == @sheet.moves_made + 1 { "step" } else { "false" }}>
    <span class="sr-only">"Move "</span>{move}
  </th>
}

// It has the number that's on the stem's ribbon, and the bloom or half of one that's on its ticket.
view StemHeader(number: Int, line: Line, is_late: Bool) {
  flower = play.game.puzzle.order.flowers[line.flower]
  part = flower.parts[line.side]
  (left, width) = if flower.parts.size == 1 { (-72, 144) } else { (72 * line.side - 72, 72) }

  <th scope="row">
    <span class="sr-only">
      "Stem {number}, flower {line.flower + 1}{half_of(flower, line.side)}, in vase {part.place + 1}"
    </span>
    <span class="stem-number" aria-hidden="true">{number}</span>
    if is_late {
      <span class="late">"Too late"</span>
    } else {
      <svg viewBox="{left} -72 {width} 144" width={width / 6} height="24" aria-hidden="true">
        <Carnation left={part.wanted} right={part.wanted}/>
      </svg>
    }
  </th>
}

view Entry(cell: Cell, is_shaded: Bool, children: view()) {
  <td class.shaded={is_shaded}>
    match cell {
      :drunk(sip) => <Token kind={:drunk} sip={sip}/>
      :marked(:needed(dye)) => <Token kind={:needed} sip={dye}/>
      :marked(:faint(dye)) => <Token kind={:faint} sip={dye}/>
      :marked(_) => <Token kind={:needed} sip={none}/>
      :blank => {}
    }
    <span class="sr-only">{wording.entry(cell, is_shaded)}</span>
    children()
  </td>
}

view Preview(stem: Size) {
  if play.aim is some(move) {
    sip = play.game.bench.sips_after(move)[stem]
    <Token kind={:previewed} sip={sip}/>
    <span class="sr-only">"would drink {sip_name(sip)}"</span>
  }
}

pub type Kind = drunk | previewed | needed | faint

// A sip is round, like the beads in the stems, and a mark is square.
pub view Token(kind: Kind, sip: Sip) {
  <span class="token" data-kind={kind.name} data-dye={sip_name(sip)} aria-hidden="true">
    {sip?.letter else "air"}
  </span>
}

pub view Shade() { <span class="token shade" aria-hidden="true"></span> }
