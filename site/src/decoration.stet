// The parts of the picture that are only there to be looked at.
import random
import ./dye { Dye }

const leaf_outline = "M0 0C-11 4-12 17 0 27C12 17 11 4 0 0Z"

// A strand of ivy that hangs from the top of the wall.
pub view Ivy(x: F64, top: F64, leaves: Int) {
  <g class="ivy" transform="translate({x} {top})">
    <path class="vine" d="M0-400V{leaves * 19 - 19}"/>
    for leaf in -20..leaves {
      degrees = (if leaf % 2 == 0 { 1 } else { -1 }) * (38 + (leaf * 17).floor_mod(30))
      size = 1.1 - 0.5 * F64(max(leaf, 0)) / F64(leaves)
      <path d={leaf_outline} transform="translate(0 {leaf * 19}) rotate({degrees}) scale({size})"/>
    }
  </g>
}

data Flake { percent_across: F64, delay: F64, seconds: F64 }

const flakes = scatter(44)

fn scatter(count: Int) -> List<Flake> {
  var rng = random.new(1), scattered = List<Flake>()
  for _ in 0..count {
    scattered.push(Flake {
      percent_across: 100.0 * rng.float(),
      delay: 1.4 * rng.float(),
      seconds: 2.2 + 1.6 * rng.float(),
    })
  }

  scattered
}

// A shower of petals in the bouquet's own colors.
pub view Confetti(dyes: [Dye]) {
  <div class="confetti" aria-hidden="true">
    for index, flake in flakes key index {
      <span
        data-dye={dyes[index % dyes.size].name}
        style.left="{flake.percent_across}%"
        style.animation-delay="{flake.delay}s"
        style.animation-duration="{flake.seconds}s"
      ></span>
    }
  </div>
}
