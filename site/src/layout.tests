import ./catalog { Customer, order_book, puzzle_for }
import ./order { Flower }
import ./shorthand { split, vases_of, whole }

test "every ticket fits in the picture, beside its neighbors and in their order" {
  number = each(1..=15)
  puzzle = puzzle_for(each(Customer.booked(number), Customer.walk_in(number))) else panic("missing")
  layout = Layout(puzzle.order)
  var edge = 0.0
  for bloom in layout.blooms {
    expect bloom.x - ticket_width / 2.0 >= edge
    edge = bloom.x + ticket_width / 2.0
  }

  expect edge <= layout.width
}

// Each way to stand one more flower at or beside the last stem of a row, as a walk-in's are.
fn rows_after(row: [Flower]) -> List<List<Flower>> {
  last = row.last()?.parts.last()?.place else 0
  var rows = List<List<Flower>>()
  for place in last..=min(last + 1, 3) {
    for length in 1..=3 {
      rows.push(row + [whole(length, place, "RRR")])
      rows.push(row + [split(length, place, "RRR", "BBB")])
    }
  }

  rows
}

// The book's orders, and every shape that a walk-in's can have, however rare.
fn every_shape() -> List<Order> {
  pairs = rows_after([]).flat_map(row => rows_after(row))
  var orders = order_book.map(puzzle => puzzle.order)
  for flowers in pairs + pairs.flat_map(row => rows_after(row)) {
    orders.push(Order { vases: vases_of("R5 R5 R5 R5 R5"), flowers })
    if flowers.all(flower => flower.parts.all(part => part.place < 4)) {
      orders.push(Order { vases: vases_of("R5 R5 R5 R5"), flowers })
    }
  }

  orders
}

fn distance(one: Point, other: Point) -> F64 { (one.x - other.x).hypot(one.y - other.y) }

test "on a bench of any shape, every segment is in plain view, and no two stems cross" {
  radius = 14.0
  for order in every_shape() {
    layout = Layout(order)
    for index, course in layout.courses {
      for step in 1..=course.length {
        at = course.at_step(step)
        expect radius <= at.x <= layout.width - radius
        expect layout.blooms.all(bloom => distance(at, bloom) >= bloom_radius + radius)
        for earlier in layout.courses[..index] {
          expect step > earlier.length or at.x - earlier.at_step(step).x >= 2.0 * radius
        }
      }
    }
  }
}

// How far a point is from the nearest part of a stem's ribbon.
fn distance_to_ribbon(course: Course, point: Point) -> F64 {
  across = (point.x - course.ribbon.x).abs() - ribbon_width / 2.0
  down = (point.y - course.ribbon.y).abs() - ribbon_height / 2.0
  max(across, 0.0).hypot(max(down, 0.0))
}

test "on a bench of any shape, each ribbon tops its own stem, and hides no segment or ribbon" {
  for order in every_shape() {
    layout = Layout(order)
    for index, course in layout.courses {
      expect ribbon_width / 2.0 <= course.ribbon.x <= layout.width - ribbon_width / 2.0
      for other in layout.courses[..index] {
        expect course.ribbon.x - other.ribbon.x > ribbon_width
      }

      own = distance_to_ribbon(course, course.top)
      expect own < segment_height / 2.0
      for other_index, other in layout.courses {
        expect other_index == index or distance_to_ribbon(course, other.top) > own
        for step in 1..=other.length {
          expect distance_to_ribbon(course, other.at_step(step)) >= 14.0
        }
      }
    }
  }
}
