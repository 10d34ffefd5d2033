// The picture of the bench, with its flowers and vases.
import ./carnation { PetalShade }
import ./decoration { Ivy }
import ./flowers { BloomPicture, NextSip, StemNumber, StemPicture, TurnTag }
import ./glass { Glass, InsideVase }
import ./layout { Layout }
import ./order { Order }
import ./play
import ./playback
import ./ticket { Ticket }
import ./vases { Vases }
import ./worksheet

pub view Scene(order: Order, layout: Layout) {
  live stems = play.shown.bench.stems
  live wanted = order.wanted()
  live line_y = 20.0 - layout.height

  <svg viewBox="0 {-layout.height} {layout.width} {layout.height}" aria-hidden="true">
    <defs><PetalShade/><InsideVase/></defs>
    <Ivy x={-110.0} top={-layout.height} leaves={14}/>
    <Ivy x={-50.0} top={-layout.height} leaves={7}/>
    <Ivy x={layout.width + 60.0} top={-layout.height} leaves={12}/>
    <Ivy x={layout.width + 120.0} top={-layout.height} leaves={6}/>
    <path class="line" d="M-900 {@line_y}H{layout.width + 900.0}"/>
    for index, course in layout.courses key index {
      <StemPicture
        number={index + 1}
        stem={@stems[index]}
        course={course}
        moves_made={play.shown.moves.size}
        arriving={playback.arriving(index)}
      />
    }
    for index, center in layout.blooms key index {
      (first, end) = order.stem_span(index)
      <Ticket
        number={index + 1}
        stems={@stems[first..end]}
        wanted={@wanted[first..end]}
        bloom={center}
        top={@line_y + 4.0}
      />
      <BloomPicture number={index + 1} stems={@stems[first..end]} center={center}/>
    }
    if worksheet.is_shown {
      for index, course in layout.courses key index {
        <StemNumber number={index + 1} course={course}/>
      }
    }
    <Vases vases={playback.earlier_vases else play.shown.bench.vases}/>
    for index, course in layout.courses key index {
      <TurnTag stems={@stems} index={index} course={course}/>
    }
    if play.aim is some(move) {
      for index, sip in play.game.bench.sips_after(move) key index {
        <NextSip sip={sip} course={layout.courses[index]}/>
      }
    }
  </svg>
}
