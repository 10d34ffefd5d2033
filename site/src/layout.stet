// Where everything is in the picture of the bench. The bench's top is at y = 0, and up is negative.
import ./bench { Move, standing_at, stems_ahead }
import ./carnation { bloom_radius }
import ./order { Order }

pub const place_width = 150.0
pub const vase_height = 128.0
pub const ticket_width = 144.0
pub const ribbon_width = 72.0
pub const ribbon_height = 20.0

const segment_height = 48.0
const lowest_segment_y = -vase_height - 24.0
const flower_spacing = ticket_width + 8.0
const room_for_tickets = 156.0

pub data Point { x: F64, y: F64 }

// A stem rises straight out of its vase at `foot_x`, and then curves over to `knee`, and from there
// to its bloom at `top`. The two are one point, unless the bench is crowded. `ribbon` is the middle
// of the ribbon with its number, which is tied on just under the bloom.
pub data Course { foot_x: F64, knee: Point, top: Point, ribbon: Point, length: Size }

pub data Layout { width: F64, height: F64, blooms: List<Point>, courses: List<Course> }

pub fn place_x(place: Size) -> F64 { (F64(place) + 0.5) * place_width }

// The move that's meant by bringing a vase to a point, though it may not be one that can be made.
pub fn move_toward(point: Point, from: Size) -> Move? {
  to = try Size.of(try (point.x / place_width).floor().to_int())
  if -vase_height <= point.y <= 40.0 { return :swap(from, to) }
  if -2.2 * vase_height <= point.y < -vase_height { return :pour(from, to) }
  none
}

pub fn Layout.new(order: Order) -> Layout {
  width = F64(order.vases.size) * place_width
  feet = feet_of(order)
  centers = spread_out(centers_over(order, feet), width)
  blooms = List.filled_by(centers.size, index => {
    Point { x: centers[index], y: bloom_y(order.flowers[index].length) }
  })

  // If one stem has to bend early to clear a shorter flower, they all do, so that none crosses it.
  is_crowded = passes_behind_a_bloom(order, feet, blooms)
  shortest = order.flowers.map(flower => flower.length).min() else 1
  var courses = List<Course>()
  for index, flower in order.flowers {
    for side in 0..flower.parts.size {
      across = fanned(side, flower.parts.size, 12.0)
      top = Point { x: centers[index] + across, y: blooms[index].y + bloom_radius }
      knee = if is_crowded and flower.length > shortest {
        Point { x: centers[index] + 4.0 * across, y: bloom_y(shortest) + bloom_radius }
      } else {
        top
      }

      ribbon = Point {
        x: centers[index] + fanned(side, flower.parts.size, ribbon_width + 3.0),
        y: top.y + segment_height / 2.0,
      }

      courses.push(Course { foot_x: feet[courses.size], knee, top, ribbon, length: flower.length })
    }
  }

  tallest = order.flowers.map(flower => flower.length).max() else 1
  Layout {
    width,
    height: bloom_radius + room_for_tickets - bloom_y(max(tallest, 2)),
    blooms,
    courses,
  }
}

fn bloom_y(length: Size) -> F64 {
  lowest_segment_y - F64(length) * segment_height - bloom_radius
}

// Whether a shorter flower's bloom lies between the foot of some stem and that stem's own bloom.
fn passes_behind_a_bloom(order: Order, feet: [F64], blooms: [Point]) -> Bool {
  for index, own in blooms {
    (first, end) = order.stem_span(index)
    for foot in feet[first..end] {
      if blooms.any(it => it.y > own.y and min(foot, own.x) < it.x < max(foot, own.x)) {
        return true
      }
    }
  }

  false
}

// How far from their middle one of `count` things is, when they're `gap` apart.
fn fanned(index: Int, count: Int, gap: F64) -> F64 { (F64(index) - F64(count - 1) / 2.0) * gap }

fn feet_of(order: Order) -> List<F64> {
  stems = order.opening_bench().stems
  List.filled_by(stems.size, index => {
    place = stems[index].place
    place_x(place) + fanned(stems_ahead(stems, index), standing_at(stems, place), 32.0)
  })
}

fn centers_over(order: Order, feet: [F64]) -> List<F64> {
  List.filled_by(order.flowers.size, flower => {
    (first, end) = order.stem_span(flower)
    (feet[first] + feet[end - 1]) / 2.0
  })
}

// Nudges neighbors apart until their tickets don't overlap, and keeps them inside the picture.
fn spread_out(take centers: List<F64>, width: F64) -> List<F64> {
  for _ in 0..30 {
    for right in 1..centers.size {
      overlap = max(0.0, flower_spacing - (centers[right] - centers[right - 1]))
      centers[right - 1] -= overlap / 2.0
      centers[right] += overlap / 2.0
    }

    for edit x in centers {
      x = x.clamp(flower_spacing / 2.0, width - flower_spacing / 2.0)
    }
  }

  centers
}

// The middle of a segment, counting from 1 at the foot. Step 0 is down in the water, and the step
// after the last is inside the bloom.
pub fn Course.at_step(self, step: Int) -> Point {
  if step < 1 { return Point { x: @foot_x, y: -24.0 } }
  if step > @length { return Point { x: @top.x, y: @top.y - bloom_radius / 2.0 } }

  y = lowest_segment_y - F64(step - 1) * segment_height
  if y >= @knee.y { on_curve(@rim(), @knee, y) } else { on_curve(@knee, @top, y) }
}

pub fn Course.path(self) -> Text {
  "M{@foot_x} -12V{-vase_height}{curve(@rim(), @knee)}{curve(@knee, @top)}v-20"
}

fn Course.rim(self) -> Point { Point { x: @foot_x, y: -vase_height } }

fn on_curve(from: Point, to: Point, y: F64) -> Point {
  rise = (y - from.y) / (to.y - from.y)
  Point { x: from.x + (to.x - from.x) * rise * rise * (3.0 - 2.0 * rise), y }
}

// With its control points a third of the way from each end, this is the one in `on_curve`.
fn curve(from: Point, to: Point) -> Text {
  third = (to.y - from.y) / 3.0
  "C{from.x} {from.y + third} {to.x} {to.y - third} {to.x} {to.y}"
}
