// Draws a carnation's bloom, seen from the front, around the point (0, 0).
import math { tau }
import random
import ./bloom { Rings }
import ./dye { Dye }

pub const bloom_radius = 68.0

// The petals lie in layers, two to a ring. Each count is even, so that the halves meet cleanly.
data Layer { ring: Size, radius: F64, count: Int }

const layers = [
  Layer { ring: 0, radius: bloom_radius, count: 14 },
  Layer { ring: 0, radius: 58.0, count: 12 },
  Layer { ring: 1, radius: 47.0, count: 10 },
  Layer { ring: 1, radius: 38.0, count: 8 },
  Layer { ring: 2, radius: 27.0, count: 6 },
  Layer { ring: 2, radius: 15.0, count: 4 },
]

data Petal { ring: Size, is_left: Bool, degrees: F64, outline: Text }

const petals = grow_petals()

fn grow_petals() -> List<Petal> {
  var rng = random.new(5), grown = List<Petal>()
  for layer in layers {
    var ring = List<Petal>()
    for index in 0..layer.count {
      degrees = (F64(index) + 0.4 + 0.2 * rng.float()) * 360.0 / F64(layer.count)
      outline = frilled_fan(layer, edit rng)
      ring.push(Petal { ring: layer.ring, is_left: degrees > 180.0, degrees, outline })
    }

    rng.shuffle(edit ring)
    grown.append(ring)
  }

  grown
}

// A fan that points up, with the pinked edge that gives the carnation's family its name.
fn frilled_fan(layer: Layer, edit rng: random.Rng) -> Text {
  spread = 0.62 * tau / F64(layer.count)
  length = layer.radius * (0.96 + 0.09 * rng.float())
  var outline = "M0 0"
  for step in -6..=6 {
    across = F64(step) / 6.0
    notch = if step % 2 == 0 { 1.8 + 2.2 * rng.float() } else { 0.0 }
    reach = length * (1.0 - 0.13 * across * across) - notch
    x = reach * (across * spread).sin()
    y = -reach * (across * spread).cos()
    outline.add("L{x.to_fixed(1)} {y.to_fixed(1)}")
  }

  outline + "Z"
}

// A flower whose stem isn't split has the same rings on both sides.
pub view Carnation(left: Rings, right: Rings) {
  <g>
    <circle class="shadow" cy="5" r={bloom_radius - 2.0}/>
    for index, petal in petals key index {
      dye = if petal.is_left { left[petal.ring] } else { right[petal.ring] }
      <g transform="rotate({petal.degrees.to_fixed(1)})">
        <path
          class="petal"
          d={petal.outline}
          data-dye={dye.name}
          data-ring={petal.ring}
          data-side={if petal.is_left { "left" } else { "right" }}
        />
        <path d={petal.outline} fill="url(#petal-shade)"/>
      </g>
    }
  </g>
}

// One fleck on the frill for each older measure. `side` is -1 on the left, and 1 on the right.
pub view Flecks(dyes: [Dye], side: F64) {
  for index, dye in dyes key index {
    <ellipse
      class="fleck"
      data-dye={dye.name}
      cy={8.0 - bloom_radius}
      rx="1.8"
      ry="5.5"
      transform="rotate({side * F64(15 + (index + 1) * 47 % 150)})"
    />
  }
}

// The page draws this once, inside the <defs> of an <svg>.
pub view PetalShade() {
  <linearGradient id="petal-shade" x1="0" y1="0" x2="0" y2="1">
    <stop offset="0" stop-color="#fff" stop-opacity="0.34"/>
    <stop offset="0.14" stop-color="#fff" stop-opacity="0"/>
    <stop offset="0.5" stop-color="#5a1420" stop-opacity="0.17"/>
  </linearGradient>
}
