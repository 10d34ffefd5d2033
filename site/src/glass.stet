// Draws a vase, with the middle of its base at the point (0, 0).
import ./layout { vase_height }
import ./vase { Vase, capacity }

const measure_height = 12.0
const floor_y = -7.0

const outline = "M-47-128C-38-116-38-108-44-92C-56-62-54-24-40-6Q-36 0-28 0H28Q36 0 40-6"
  + "C54-24 56-62 44-92C38-108 38-116 47-128"

pub fn describe(vase: Vase) -> Text {
  if vase.level == 0 { "empty" } else { "{vase.level} {vase.dye.name}" }
}

pub fn surface_y(level: Int) -> F64 { floor_y - F64(level) * measure_height }

// `degrees` is how far the vase has been tipped. The water turns the other way, to stay level.
pub view Glass(vase: Vase, degrees: F64) {
  <path class="glass" d={outline}/>
  <g clip-path="url(#inside-vase)">
    <g
      class="water"
      class.gone={vase.level == 0}
      data-dye={vase.dye.name}
      style.translate="0px {surface_y(vase.level)}px"
      style.rotate="{-degrees}deg"
    >
      <rect x="-160" width="320" height="200"/>
      <rect class="surface" x="-160" width="320" height="3"/>
    </g>
    <rect class="base" x="-60" y={floor_y} width="120" height="8"/>
  </g>
  for mark in 1..=capacity {
    <path class="mark" d="M24 {surface_y(mark)}h{if mark % 2 == 0 { 12 } else { 7 }}"/>
  }
  <path class="shine" d="M-38-84C-44-66-44-48-39-32"/>
  <path class="edge" d={outline}/>
  <path class="edge" d="M-47 {-vase_height}H47"/>
}

// The page draws this once, inside the <defs> of an <svg>.
pub view InsideVase() {
  <clipPath id="inside-vase"><path d={outline}/></clipPath>
}
