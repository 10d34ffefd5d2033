// The picture of the bench, with its flowers and vases.
import ./bench { Bench }
import ./carnation { PetalShade }
import ./flowers { BloomPicture, StemPicture, TurnTag }
import ./glass { Glass, InsideVase }
import ./layout { Layout, place_x }
import ./order { Order }

pub view Scene(order: Order, bench: Bench) {
  live layout = Layout(order)

  <svg
    viewBox="0 {-@layout.height} {@layout.width} {@layout.height}"
    role="img"
    aria-label="The bench"
  >
    <defs><PetalShade/><InsideVase/></defs>
    for index, course in @layout.courses key index {
      <StemPicture stem={bench.stems[index]} course={course} moves_made={0}/>
    }
    for index, center in @layout.blooms key index {
      (first, end) = order.stem_span(index)
      <BloomPicture stems={bench.stems[first..end]} center={center}/>
    }
    for place, vase in bench.vases {
      <g class="vase" style.translate="{place_x(place)}px 0px"><Glass vase={vase}/></g>
    }
    for index, course in @layout.courses key index {
      <TurnTag stems={bench.stems} index={index} course={course}/>
    }
  </svg>
}
