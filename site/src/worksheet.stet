// Draws the work sheet, with its finish above it and its verdict below.
import fields
import icons { Icon }
import storage
import extra/data_table
import ./carnation { Carnation }
import ./columns { Column, span_near }
import ./narration { half_of }
import ./order { Order }
import ./play
import ./sheet { Cell, Row, Sheet, finish_range }
import ./sheet_cursor { sheet_cursor }
import ./sheet_scroll { column_width, sheet_scroll }
import ./stem { Sip, sip_name }
import ./wording

live sheet = Sheet(play.game, play.chosen_finish)

live showing = storage.slot("carnations.sheet", true, shows_notice: false)
pub live is_shown = @showing.value

pub fn toggle() { @showing.set(not @is_shown) }

// It takes the focus when a control in it is hidden or disabled.
pub view WorkSheet() {
  <section class="work-sheet" aria-labelledby="sheet-toggle" tabindex="-1">
    <button id="sheet-toggle" class="small" aria-expanded={@is_shown} on.click={toggle()}>
      <Icon name={if @is_shown { icons.chevron_down } else { icons.chevron_right }}/>"Work sheet"
    </button>
    if @is_shown {
      <FinishChooser/>
      <Grid/>
      <p class="verdict" aria-live="polite">
        if @sheet.verdict is some(verdict) { {wording.ruling(verdict, @sheet.finish)} }
      </p>
    }
  </section>
}

view FinishChooser() {
  (soonest, latest) = finish_range(play.game)
  finish = @sheet.finish

  <div class="chooser" role="group" aria-label="The finish">
    <p class="aim">"Finish: move " <b>{finish}</b></p>
    <button class="small" disabled={finish == soonest} on.click={play.choose_finish(finish - 1)}>
      "Earlier"
    </button>
    <button class="small" disabled={finish == latest} on.click={play.choose_finish(finish + 1)}>
      "Later"
    </button>
  </div>
}

// Which part of which flower a row is for. Its cells are all drawn here, and not by the table.
data Line { flower: Size, side: Size }
Line is fields.Fields

fn id_of(line: Line) -> Text { "{line.flower}.{line.side}" }

fn lines_of(order: Order) -> List<Line> {
  var lines = List<Line>()
  for index, flower in order.flowers {
    for side in 0..flower.parts.size { lines.push(Line { flower: index, side }) }
  }

  lines
}

// The table knows a column by a name, which keeps its header, and so the focus, as others come and
// go.
fn table_column(column: Column) -> data_table.Column {
  name = match column {
    :stems => "Stem"
    :gap_before => "before"
    :move(number) => "{number}"
    :gap_after => "after"
  }

  data_table.column(name, name, sortable: false, has_data: false)
}

view Grid() {
  live scroll = sheet_scroll(@sheet.moves_made, @sheet.finish, on.follow: @cursor.go_to_latest())
  live span = span_near(@scroll.passed, @sheet.finish)
  live cursor = sheet_cursor(@sheet.moves_made, @span, on.arrive: @scroll.jump_to(value))
  live lines = lines_of(play.game.puzzle.order)
  live columns = @span.columns()
  live table = data_table.table(@lines, id_of, @columns.map(table_column))

  <data_table.Table
    id="sheet"
    class="pin-first"
    style.--rows={@lines.size}
    style.--column="{column_width}px"
    table={@table}
    label="What each stem drinks, by move"
    cards={false}
    on.scroll={@scroll.note_scroll(event.left)}
  >
    view header(index, _) {
      match @columns[index] {
        :stems => <th scope="col">"Stem"</th>
        :gap_before => <Gap columns={@span.skipped_before()}/>
        :move(move) if move <= @sheet.moves_made => <PastHeader move={move} cursor={@cursor}/>
        :move(move) => <ComingHeader move={move}/>
        :gap_after => <Gap columns={@span.skipped_after()}/>
      }
    }
    view row(stem, line) {
      row = @sheet.rows[stem]
      <tr data-row={stem + 1}>
        <StemHeader number={stem + 1} line={line.record} is_late={row.marks is none}/>
        <Gap columns={@span.skipped_before()}/>
        for move in @span.first..=@span.last key move {
          <Entry cell={row.cell(move)} is_shaded={row.is_shaded(move, @sheet.finish)}>
            if move == @sheet.moves_made + 1 { <Preview stem={stem}/> }
          </Entry>
        }
        <Gap columns={@span.skipped_after()}/>
      </tr>
    }
  </data_table.Table>
}

// Takes the room of columns that aren't drawn.
view Gap(columns: Int) {
  if columns > 0 {
    <td aria-hidden="true" style.min-width="{columns * column_width}px"></td>
  }
}

view PastHeader(move: Int, cursor: sheet_cursor) {
  <th scope="col" aria-label="Move {move}">
    <button
      id="column-{move}"
      aria-label="Go back to just after move {move}"
      tabindex={if move == cursor.tab_stop { 0 } else { -1 }}
      on.click={play.go_back_to(move)}
      on.keydown={cursor.press(move, event)}
    >
      {move}
    </button>
  </th>
}

view ComingHeader(move: Int) {
  <th scope="col" aria-current={if move == @sheet.moves_made + 1 { "step" } else { "false" }}>
    <span class="sr-only">"Move "</span>{move}
  </th>
}

// It has the number that's on the stem's ribbon, and the bloom or half of one that's on its ticket.
view StemHeader(number: Int, line: Line, is_late: Bool) {
  flower = play.game.puzzle.order.flowers[line.flower]
  part = flower.parts[line.side]
  (left, width) = if flower.parts.size == 1 { (-72, 144) } else { (72 * line.side - 72, 72) }

  <th scope="row">
    <span class="sr-only">
      "Stem {number}, flower {line.flower + 1}{half_of(flower, line.side)}, in vase {part.place + 1}"
    </span>
    <span class="stem-number" aria-hidden="true">{number}</span>
    if is_late {
      <span class="late">"Too late"</span>
    } else {
      <svg viewBox="{left} -72 {width} 144" width={width / 6} height="24" aria-hidden="true">
        <Carnation left={part.wanted} right={part.wanted}/>
      </svg>
    }
  </th>
}

view Entry(cell: Cell, is_shaded: Bool, children: view()) {
  <td class.shaded={is_shaded}>
    match cell {
      :drunk(sip) => <Token kind={:drunk} sip={sip}/>
      :marked(:needed(dye)) => <Token kind={:needed} sip={dye}/>
      :marked(:faint(dye)) => <Token kind={:faint} sip={dye}/>
      :marked(_) => <Token kind={:needed} sip={none}/>
      :blank => {}
    }
    <span class="sr-only">{wording.entry(cell, is_shaded)}</span>
    children()
  </td>
}

view Preview(stem: Size) {
  if play.aim is some(move) {
    sip = play.game.bench.sips_after(move)[stem]
    <Token kind={:previewed} sip={sip}/>
    <span class="sr-only">"would drink {sip_name(sip)}"</span>
  }
}

pub type Kind = drunk | previewed | needed | faint

// A sip is round, like the beads in the stems, and a mark is square.
pub view Token(kind: Kind, sip: Sip) {
  <span class="token" data-kind={kind.name} data-dye={sip_name(sip)} aria-hidden="true">
    {sip?.letter else "air"}
  </span>
}

pub view Shade() { <span class="token shade" aria-hidden="true"></span> }
