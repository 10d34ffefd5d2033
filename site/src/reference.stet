// Two things to glance at while planning: where the measures are, and what mixes to what.
import ./bench { Bench }
import ./dye { Dye }

pub view Tally(bench: Bench) {
  <section class="tally">
    <h3>"Where the {bench.measures} measures are"</h3>
    <div class="bar" aria-hidden="true">
      <span class="in-vases" style.flex-grow={bench.in_vases()}></span>
      <span class="in-stems" style.flex-grow={bench.in_stems()}></span>
      <span class="in-petals" style.flex-grow={bench.in_petals()}></span>
    </div>
    <ul>
      <li class="in-vases">"{bench.in_vases()} in vases"</li>
      <li class="in-stems">"{bench.in_stems()} in stems"</li>
      <li class="in-petals">"{bench.in_petals()} in petals"</li>
    </ul>
  </section>
}

const pairs: List<(Dye, Dye)> = [(:red, :yellow), (:yellow, :blue), (:red, :blue), (:orange, :blue)]

pub view Mixtures() {
  <section class="mixtures">
    <h3>"Pouring mixes"</h3>
    <ul>
      for index, (one, other) in pairs key index {
        mixture = one.mixed_with(other)
        <li tabindex="0" data-tip="{one.name} + {other.name} = {mixture.name}">
          <Swatch dye={one}/>"+"<Swatch dye={other}/>"="<Swatch dye={mixture}/>
        </li>
      }
    </ul>
  </section>
}

view Swatch(dye: Dye) {
  <span class="swatch" data-dye={dye.name} role="img" aria-label={dye.name}>{dye.letter}</span>
}
