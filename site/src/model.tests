// A plain version of the game, written from the README's rules. It shares no code with the real
// one, so that a slip there isn't made here too. Colors are letters, and air is a dot.
import ./bench { Move }
import ./order { Order }

pub data Jar { color: Text, level: Int }

// `drunk` has every sip that the stem has ever taken.
pub data Straw { place: Int, length: Int, wanted: Text, drunk: Text = "" }

pub data Model { jars: List<Jar>, straws: List<Straw>, moves: Int = 0 }

pub fn Model.new(order: Order) -> Model {
  var straws = List<Straw>()
  for flower in order.flowers {
    for part in flower.parts {
      wanted = part.wanted.map(dye => dye.letter).join("")
      straws.push(Straw { place: part.place, length: flower.length, wanted })
    }
  }

  Model { jars: order.vases.map(((dye, level)) => Jar { color: dye.letter, level }), straws }
}

// A color's position here has one bit for each of red, yellow and blue.
const by_pigments = "CRYOBVGM"

fn mixed(one: Str, other: Str) -> Text {
  at = (by_pigments.find(one[0]) else panic("no color"))
    | (by_pigments.find(other[0]) else panic("no color"))
  by_pigments[at..at + 1]
}

pub table color_name(letter: Str) -> Str {
  "C"  => "clear"
  "R"  => "red"
  "Y"  => "yellow"
  "B"  => "blue"
  "O"  => "orange"
  "G"  => "green"
  "V"  => "violet"
  "M"  => "mud"
  else => "air"
}

// The vases' labels, from left to right.
pub fn Model.labels(self) -> Text {
  @jars
    .map(jar => if jar.level == 0 { "empty" } else { "{jar.level} {color_name(jar.color)}" })
    .join(", ")
}

// Gives none if the move can't be made.
pub fn Model.after(self, move: Move) -> Model? {
  (:swap(from, to) | :pour(from, to)) = move
  if @is_filled() or from == to or from >= @jars.size or to >= @jars.size { return none }

  var next = copy self
  if move is :swap(_, _) {
    next.jars.swap(from, to)
  } else {
    if @jars[from].level == 0 or @jars[to].level == 8 { return none }
    color = @jars[from].color
    next.jars[to].color = if @jars[to].level == 0 { color } else { mixed(color, @jars[to].color) }
    while next.jars[from].level > 0 and next.jars[to].level < 8 {
      next.jars[from].level -= 1
      next.jars[to].level += 1
    }
  }

  for edit straw in next.straws {
    edit jar = next.jars[straw.place]
    straw.drunk.add(if jar.level > 0 { jar.color } else { "." })
    jar.level = max(0, jar.level - 1)
  }

  next.moves += 1
  next
}

// Every move that there could be, whether or not it can be made.
pub fn Model.candidates(self) -> List<Move> {
  var moves = List<Move>()
  for from in 0..@jars.size {
    for to in 0..@jars.size { moves.extend([Move.swap(from, to), Move.pour(from, to)]) }
  }

  moves
}

// A sip arrives as many moves after it's drunk as the stem is long.
pub fn Straw.petals(self, moves_from_now: Int = 0) -> Text {
  @drunk[..max(0, @drunk.size + moves_from_now - @length)].replace(".", "")
}

pub fn Straw.rings(self, moves_from_now: Int = 0) -> Text {
  padded = "CCC{@petals(moves_from_now)}"
  padded[padded.size - 3..]
}

pub fn Straw.flecks(self) -> Text {
  petals = @petals()
  petals[..max(0, petals.size - 3)]
}

// What's in the stem, from its top down.
pub fn Straw.segments(self) -> Text {
  padded = ".".repeat(@length) + @drunk
  padded[padded.size - @length..]
}

pub fn Model.is_filled(self) -> Bool { @straws.all(straw => straw.rings() == straw.wanted) }

// How soon these stems will be right together, before anything more that they drink could arrive.
pub fn ready_in(straws: [Straw]) -> Int? {
  for moves in 0..=straws[0].length {
    if straws.all(straw => moves <= straw.length and straw.rings(moves) == straw.wanted) {
      return moves
    }
  }

  none
}

// How soon the order would be filled on air alone, if every run of moves fills it just then too.
pub fn Model.certain_in(self) -> Int? {
  if ready_in(@straws) is some(moves) { return moves }
  moves = try List.filled_by(10, it => it).first_where(count => {
    @straws.all(it => Straw { ..it, drunk: it.drunk + ".".repeat(count) }.rings() == it.wanted)
  })

  var reached: List<Model> = [self]
  for _ in 0..moves {
    if reached.any(model => model.is_filled()) { return none }
    reached = one_move_on(reached)
  }

  if reached.all(model => model.is_filled()) { moves } else { none }
}

// The measures in the vases, the stems and the petals.
pub fn Model.tally(self) -> (Int, Int, Int) {
  (
    @jars.sum(jar => jar.level),
    @straws.sum(straw => straw.segments().replace(".", "").size),
    @straws.sum(straw => straw.petals().size),
  )
}

// Tries every run of exactly this many more moves. It gives one up only when some stem has too few
// sips left to spell out its ticket.
pub fn Model.can_be_filled_in(self, moves: Int) -> Bool {
  if @straws.any(straw => straw.is_out_of_time(moves)) { return false }
  if @straws.all(straw => moves <= straw.length) { return true }
  @candidates().any(move => @after(move) is some(next) and next.can_be_filled_in(moves - 1))
}

fn Straw.is_out_of_time(self, moves: Int) -> Bool {
  coming = @rings(min(moves, @length))
  for still_to_drink in 0..=(moves - @length).clamp(0, 3) {
    if coming[still_to_drink..] == @wanted[..3 - still_to_drink] { return false }
  }

  true
}

// Tries every move from every position that's been reached, and gives nothing up.
pub fn Model.fewest_moves(self, at_most: Int) -> Int? {
  var reached: List<Model> = [self]
  for moves in 0..=at_most {
    if reached.any(model => model.is_filled()) { return moves }
    if moves == at_most { break }
    reached = one_move_on(reached)
  }

  none
}

fn one_move_on(reached: [Model]) -> List<Model> {
  var next = Map<Text, Model>()
  for model in reached {
    for move in model.candidates() {
      if model.after(move) is some(it) { next[it.in_view()] = it }
    }
  }

  next.values()
}

// All that a player can see, but for the flecks.
fn Model.in_view(self) -> Text {
  @labels() + @straws.map(straw => " {straw.rings()}{straw.segments()}").join("")
}

// The rest is the work sheet, for a finish that's `ahead` moves from now.

fn Straw.open_columns(self, ahead: Int) -> Int { max(0, ahead - @length) }

// The endings of the ticket that work, shortest first. Each is tried by drinking it.
fn Straw.endings(self, ahead: Int) -> List<Text> {
  open = @open_columns(ahead)
  List.filled_by(min(open, 3) + 1, count => Text(@wanted[3 - count..])).filter(ending => {
    sips = ending.pad_start(open, fill: '.').pad_end(ahead, fill: '.')
    Straw { ..self, drunk: @drunk + sips }.rings() == @wanted
  })
}

// A letter for each open column. It's small if it's faint, and a dash if there's no mark.
pub fn Straw.marks(self, ahead: Int) -> Text? {
  endings = @endings(ahead)
  (needed, marked) = (try endings.first(), try endings.last())
  letters = marked[..marked.size - needed.size].lower_ascii() + needed
  letters.pad_start(@open_columns(ahead), fill: if marked.size < 3 { '.' } else { '-' })
}

// The finish that's shown for a choice.
pub fn Model.finish(self, choice: Int) -> Int {
  if @certain_in() is some(moves) { return @moves + moves }
  List.filled_by(10, index => @moves + 1 + index).min_by(it => (it - choice).abs())
    else panic("none")
}

// Its past sips, a bar, and its coming columns, with a hash for each that's shaded.
pub fn Straw.row(self, ahead: Int) -> Text {
  marks = @marks(ahead) else "-".repeat(@open_columns(ahead))
  "{if @marks(ahead) is none { "Too late " } else { "" }}{@drunk}|{marks.pad_end(ahead, fill: '#')}"
}

fn pigments(color: Str) -> Int { by_pigments.find(color[0]) else panic("no color") }

fn Model.supply(self, color: Str) -> Int {
  jars = @jars.filter(jar => jar.level > 0 and mixed(jar.color, color) == color)
  var found = 0
  for jar in jars { found = found | pigments(jar.color) }

  if found == pigments(color) { jars.sum(jar => jar.level) } else { 0 }
}

// What's short, and the figures for it.
fn Model.shortage(self, ahead: Int) -> (Text, Text)? {
  needs = @straws.filter_map(straw => straw.endings(ahead).first()).join("")
  for color in ["C", "R", "Y", "B", "O", "G", "V"] {
    needed = needs.bytes.count(it => it == color[0])
    if needed > @supply(color) {
      return (color_name(color), "{needed} needed, {@supply(color)} at most.")
    }
  }

  (in_vases, _, _) = @tally()
  if needs.size > in_vases { ("dye", "{needs.size} needed, {in_vases} at most.") } else { none }
}

pub fn Model.verdict(self, ahead: Int) -> Text {
  finish = @moves + ahead
  var late = List<Text>()
  for index, straw in @straws {
    if straw.marks(ahead) is none { late.push("{index + 1}") }
  }

  if late.pop() is some(last) {
    if late.is_empty() { return "Too late for move {finish}: stem {last}." }
    return "Too late for move {finish}: stems {late.join(", ")} and {last}."
  }

  (what, figures) = @shortage(ahead) else return "Move {finish} isn't ruled out."
  "Too little {what} for move {finish}: {figures}"
}

// What the status line says, if the order is spoiled.
pub fn Model.spoiled(self) -> Text? {
  if @is_filled() { return none }
  for ahead in 1..=10 {
    if @verdict(ahead).ends_with("isn't ruled out.") { return none }
  }

  (what, figures) = @shortage(10) else panic("no stem is so long that ten moves are too few")
  "This order is spoiled. Too little {what}: {figures}"
}
