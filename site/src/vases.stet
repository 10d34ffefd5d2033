// Draws the row of vases, wherever a hand or a move has taken each of them.
import ./glass { Glass, describe, surface_y }
import ./layout { Point, place_x, vase_height }
import ./play
import ./playback
import ./vase { Vase }

const pouring_degrees = 70.0
const spout_y = -182.0

data Pose { base: Point, degrees: F64 = 0.0 }

// 1 if a vase tips to the right to pour, and -1 if it tips to the left.
fn direction(from: Size, into: Size) -> F64 {
  if from < into { 1.0 } else { -1.0 }
}

fn pose_at(place: Size) -> Pose {
  if play.pointer is some(pointer) and play.held == place {
    degrees = if play.aim is some(:pour(from, into)) { 30.0 * direction(from, into) } else { 0.0 }
    return Pose {
      base: Point { x: pointer.x - degrees * 2.0, y: min(pointer.y + vase_height / 2.0, 0.0) },
      degrees,
    }
  }

  if playback.pouring is some((from, into)) and from == place {
    way = direction(from, into)
    return Pose {
      base: Point { x: place_x(into) - way * 156.0, y: spout_y },
      degrees: way * pouring_degrees,
    }
  }

  Pose { base: Point { x: place_x(place), y: if play.held == place { -10.0 } else { 0.0 } } }
}

pub view Vases(vases: [Vase]) {
  if playback.is_flowing and playback.pouring is some((from, into)) {
    way = direction(from, into)
    <path
      class="stream"
      data-dye={vases[from].dye.name}
      pathLength="1"
      d="M{place_x(into) - way * 22.0} {spout_y - 3.0}Q{place_x(into)} {spout_y + 4.0} {place_x(into)} {surface_y(vases[into].level)}"
    />
  }

  // The vases stay in one order in the document, since an element that's moved there doesn't slide.
  for id in 0..vases.size {
    place = vases.find_where(vase => vase.id == id) else continue
    pose = pose_at(place)
    <g
      class="vase"
      class.held={play.held == place}
      class.carried={play.held == place and play.pointer is not none}
      data-place={place}
    >
      <g
        class="pose"
        style.translate="{pose.base.x}px {pose.base.y}px"
        style.rotate="{pose.degrees}deg"
      >
        <Glass vase={vases[place]} degrees={pose.degrees}/>
      </g>
      // The label stays on the front of the counter, wherever the vase is taken.
      <text
        class="label"
        class.faded={pose.degrees != 0.0}
        style.translate="{place_x(place)}px 0px"
        y="1.2em"
      >
        {describe(vases[place])}
      </text>
    </g>
  }
}
