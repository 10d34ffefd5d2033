// The picture of the bench, with its flowers and vases.
import ./carnation { PetalShade }
import ./flowers { BloomPicture, StemPicture, TurnTag }
import ./glass { Glass, InsideVase }
import ./layout { Layout, place_x }
import ./order { Order }
import ./play
import ./ticket { Ticket }
import ./vase { Vase }

pub view Scene(order: Order, layout: Layout) {
  live stems = play.game.bench.stems
  live wanted = order.wanted()
  live line_y = 20.0 - layout.height

  <svg viewBox="0 {-layout.height} {layout.width} {layout.height}" aria-hidden="true">
    <defs><PetalShade/><InsideVase/></defs>
    <path class="line" d="M-900 {@line_y}H{layout.width + 900.0}"/>
    for index, course in layout.courses key index {
      <StemPicture
        number={index + 1}
        stem={@stems[index]}
        course={course}
        moves_made={play.game.moves.size}
      />
    }
    for index, center in layout.blooms key index {
      (first, end) = order.stem_span(index)
      <Ticket
        number={index + 1}
        stems={@stems[first..end]}
        wanted={@wanted[first..end]}
        bloom={center}
        top={@line_y + 4.0}
      />
      <BloomPicture number={index + 1} stems={@stems[first..end]} center={center}/>
    }
    for place, vase in play.game.bench.vases { <VasePicture vase={vase} place={place}/> }
    for index, course in layout.courses key index {
      <TurnTag stems={@stems} index={index} course={course}/>
    }
  </svg>
}

view VasePicture(vase: Vase, place: Size) {
  is_held = play.held == place

  <g
    class="vase"
    class.held={is_held}
    data-place={place}
    style.translate="{place_x(place)}px {if is_held { -10 } else { 0 }}px"
  >
    <Glass vase={vase}/>
  </g>
}
