// The rules, as the player reads them.
import widgets/dialog
import widgets/shortcuts
import ./bloom { rings_of }
import ./carnation { Carnation }
import ./dye { Dye }
import ./keys
import ./vase { capacity }
import ./worksheet { Shade, Token }

pub view Help(on.close) {
  <dialog.Dialog class="help dark" aria-labelledby="help-title" on.close={on.close()}>
    <h2 id="help-title" tabindex="-1" autofocus>"How to play"</h2>
    <p>"Make every bloom match its ticket at the same time, in as few moves as you can."</p>
    <Arrivals dyes={[:red, :yellow, :blue, :violet]}/>
    <ul>
      <li>
        <b>"A move is a swap or a pour. "</b>
        "Click a vase and choose, or drag it onto another to swap and above it to pour. "
        "Pouring mixes the colors, and a vase holds {capacity} measures."
      </li>
      <li>
        <b>"After each move, every stem drinks one measure. "</b>
        "Whatever is in the stem climbs one segment, so long stems deliver late."
      </li>
      <li>
        <b>"A bloom shows its last three colors. "</b>
        "Each opens at the heart and pushes the others outward, until they're only flecks on the frill. "
        "Clear water makes a white ring, and each half of a split stem dyes its own side."
      </li>
      <li>
        <b>"Stems that share a vase drink from left to right. "</b>
        "A stem that finds it dry draws air, which climbs like the rest but dyes nothing."
      </li>
      <li>
        <b>"Once it's all on its way up, any moves will do. "</b>
        "Press “Let it climb” or "<shortcuts.KeyCaps keys="l"/>" to have them made for you. "
        "They count just as your own would."
      </li>
    </ul>
    <SheetGuide/>
    <details>
      <summary>"Keys"</summary>
      <p>
        "A vase's number picks it up, and another number swaps it. To pour, press "
        <shortcuts.KeyCaps keys="p"/>" before the second number."
      </p>
      <shortcuts.Sheet commands={keys.general}/>
    </details>
    <footer><button class="primary" on.click={on.close()}>"Back to the bench"</button></footer>
  </dialog.Dialog>
}

view SheetGuide() {
  <h3>"The work sheet"</h3>
  <p>
    "It has a row for each stem, by the number on its ribbon, and a column for each move up to the "
    "finish. That's the move you mean to fill the order with, and Earlier and Later change it."
  </p>
  <ul class="legend">
    <li>
      <Token kind={:drunk} sip={:red}/>
      <span>
        <b>"Drunk already. "</b>"Choose a past column to go back to just after that move."
      </span>
    </li>
    <li>
      <Token kind={:previewed} sip={:red}/>
      <span><b>"A preview "</b>"of the move that you're pointing at."</span>
    </li>
    <li>
      <Token kind={:needed} sip={:red}/>
      <span>
        <b>"A mark. "</b>"A stem that drinks just what its row marks is right at the finish. "
        "Marks are as late as they can be, so a stem can drink early if air fills the gaps."
      </span>
    </li>
    <li>
      <Token kind={:faint} sip={:red}/>
      <span>
        <b>"A faint mark. "</b>
        "Air can replace a row's faint marks all together, if the stem drinks only air before them too. "
        "It can't always replace one alone."
      </span>
    </li>
    <li>
      <Shade/>
      <span>
        <b>"Shaded. "</b>"What's drunk here is too late to reach the petals by the finish."
      </span>
    </li>
  </ul>
  <p>
    "The verdict under the sheet only counts moves and measures, so a finish that isn't ruled out "
    "may still be out of reach. If every finish is ruled out, the order is spoiled: undo some moves."
  </p>
}

// One bloom, as each of these colors arrives in it.
view Arrivals(dyes: [Dye]) {
  <div class="arrivals">
    for index, dye in dyes key index {
      rings = rings_of(dyes[..index + 1])
      <figure>
        <svg viewBox="-76 -76 152 152" aria-hidden="true">
          <Carnation left={rings} right={rings}/>
        </svg>
        <figcaption>
          if index == 0 { "First {dye.name}" } else { "then {dye.name}" }
        </figcaption>
      </figure>
    }
  </div>
}
