// The guide, which the page calls "How to play". Its figures come from the rules.
import fields
import extra/data_table
import widgets/dialog
import ./art/colors { empty_room, ground_color }
import ./keys { key_down }
import ./parts { RibbonEmblem, Swatch, ribbon_terms }
import ./rules/descent { least_seconds_back }
import ./rules/material { BlowKind, Material, shielding }
import ./rules/orange { side_count }
import ./rules/side { capacity, peel_protection }
import ./rules/slip { seconds_to_undo }
import ./rules/stretch { Ground }
import ./rules/verdict { Ribbon }

const count_words = [
  "no", "one", "two", "three", "four", "five", "six", "seven", "eight", "nine", "ten",
]

pub view Guide(on.close) {
  <dialog.Dialog
    aria-label="How to play"
    class="guide"
    on.close={on.close()}
    on.keydown={key_down(event)}
  >
    <div class="stack">
      <h2 tabindex="-1" autofocus>"How to play"</h2>
      <Rolling/>
      <Protection/>
      <Colors/>
      <GoingBack/>
      <Ribbons/>
      <footer class="row">
        <Shortcuts/>
        <button class="primary end" on.click={on.close()}>"Got it"</button>
      </footer>
    </div>
  </dialog.Dialog>
}

view Rolling() {
  <p>
    "Hold " <kbd>"Space"</kbd> ", or press anywhere, to roll. Whichever of the orange's "
    "{count_words[side_count]} sides is on the ground gathers what lies there, up to {capacity} "
    "mm. Let go, and each bounce chips the outer layer off the side that lands."
  </p>
}

view Protection() {
  <p>
    "A blow bruises a side by however much its force beats that side's protection. The peel "
    "gives {peel_protection}, and each millimeter of coat adds this much:"
  </p>
  <ShieldingTable/>
  <ul>
    <li>"A gull's beak counts as a thorn."</li>
    <li>"Snow melts below the snow line, unless something covers it."</li>
    <li>"Wet mud bakes if it's on the outside as you roll over hot slabs."</li>
    <li>"Rolling through water washes off anything but baked mud."</li>
  </ul>
}

data MaterialRow { material: Material }
MaterialRow is fields.Fields

table heading(kind: BlowKind) -> Str {
  :thud  => "Drops"
  :jab   => "Rocks"
  :prick => "Thorns"
}

view ShieldingTable() {
  live rows = Material.all.map(material => MaterialRow { material })
  live columns = [data_table.column("material", "Coat", sortable: false)][..]
    + BlowKind.all.map(kind => {
      data_table.column(kind.name, heading(kind), sortable: false, numeric: true, has_data: false)
    })

  live table = data_table.table(@rows, row => row.material.name, @columns)

  <data_table.Table table={@table} label="Protection for each millimeter" cards={false}>
    view cell(row, field) {
      if BlowKind.from_name(field) is some(kind) {
        <span class="figure" class.best={kind.best_coat == row.material}>
          "{shielding(row.material, kind)}"
        </span>
      } else {
        <Swatch material={row.material}/>
        {row.material.label}
      }
    }
  </data_table.Table>
}

view Colors() {
  <p>
    "In the gauge and the cutaway, "
    <span class="swatch" style.background-color={empty_room}></span>
    "gray is empty room. On the map, the colors are the ground:"
  </p>
  <ul class="map-key" aria-label="The map's colors">
    for ground in Ground.all {
      <li>
        <span class="patch" style.background-color={ground_color(ground)}></span>{ground.label}
      </li>
    }
  </ul>
}

view GoingBack() {
  <p>
    "A run leaves a " <i class="mark"></i> " mark on the map at the summit, and after each "
    "hazard. " <kbd>"B"</kbd> " or “Go back” returns to the latest that's at least "
    "{least_seconds_back} seconds behind, so press again to go further. The run is then practice, "
    "and nothing is saved, unless you go right back to the summit. At the picnic, open a hazard "
    "to see its blows, or try it again."
  </p>
  <p>
    "If going back was a slip, " <kbd>"U"</kbd> " or “Undo” puts the orange where it was, and "
    "the slip costs nothing. That's offered until the orange has gone {seconds_to_undo} seconds "
    "from the mark, but not if it had crossed the line."
  </p>
}

view Ribbons() {
  <p>
    "The highest freshness of any finished run is shown beside each trail, with every ribbon "
    "won there, even on different runs. {ribbon_terms}"
  </p>
  <ul class="ribbons">
    for ribbon in Ribbon.all {
      <li><RibbonEmblem ribbon={ribbon}/>"{ribbon.title}: {ribbon.goal}"</li>
    }
  </ul>
}

view Shortcuts() {
  <small>
    <span><kbd>"P"</kbd> " pauses,"</span> " "
    <span><kbd>"B"</kbd> " goes back,"</span> " "
    <span><kbd>"U"</kbd> " is Undo,"</span> " "
    <span><kbd>"R"</kbd> " starts over,"</span> " "
    <span><kbd>"M"</kbd> " mutes."</span>
  </small>
}
