// The picnic's verdict, with the cutaway of the orange as it arrived.
import fields
import icons { Icon }
import extra/data_table
import ./game
import ./parts { HazardIcon, RibbonIcon, Section, Swatch, TooBruised }
import ./rules/cutaway { layers_of }
import ./rules/orange { Orange }
import ./rules/side { Side }
import ./rules/verdict { Encounter, Ribbon, encounters, headline, is_too_bruised }

pub view Finish() {
  orange = game.run.orange

  <div class="backdrop">
    // The panel takes the focus, and not a button, since Space may well still be down.
    <section class="finish paper" aria-label="At the picnic" tabindex="-1" autofocus>
      <header>
        <hgroup>
          <p>"{game.trail.title}, in {game.run.seconds().to_fixed(1)} seconds"</p>
          <h1>{headline(orange.freshness())}</h1>
          <p class="totals">"{orange.freshness()}% fresh, in {orange.total_coat()} mm of coat"</p>
          if is_too_bruised(orange) { <TooBruised/> }
        </hgroup>
        <ul class="ribbons">
          for ribbon in Ribbon.all {
            <Award
              ribbon={ribbon}
              is_earned={ribbon.is_won_by(orange)}
              is_practice={game.descent.is_practice}
              is_new={game.gains.ribbons.has(ribbon)}
            />
          }
        </ul>
      </header>
      <div class="cutaway">
        <Section orange={orange} blow={none} label="Cutaway of the orange"/>
        <SideTable orange={orange}/>
      </div>
      <ul class="encounters" aria-label="Hazards">
        for index, encounter in encounters(game.route, game.run.knocks) key index {
          <Recap encounter={encounter}/>
        }
      </ul>
      <footer>
        <button class="primary" on.click={game.start()}>
          <Icon name={icons.rotate_ccw}/>
          "Roll again"
        </button>
        <button on.click={game.choose(game.trail)}>"Choose a trail"</button>
        if game.descent.is_practice { <p class="unsaved">"Practice: nothing is saved."</p> }
        if game.gains.is_best { <p class="new-best">"Your best on this trail"</p> }
      </footer>
    </section>
  </div>
}

view Award(ribbon: Ribbon, is_earned: Bool, is_practice: Bool, is_new: Bool) {
  is_won = is_earned and not is_practice

  <li class.won={is_won}>
    <RibbonIcon ribbon={ribbon} is_won={is_won}/>
    <strong>{ribbon.title}</strong>
    if is_new { <span class="new">"New"</span> }
    if is_earned and is_practice { <span class="would-win">"Would win"</span> }
    <small>{ribbon.goal}</small>
  </li>
}

data SideRow { index: Int }
SideRow is fields.Fields

view SideTable(orange: Orange) {
  live rows = List.filled_by(orange.sides.size, index => SideRow { index })

  live columns = [
    data_table.column("side", "Side", sortable: false, has_data: false),
    data_table.column("layers", "Layers, from the peel out", sortable: false, has_data: false),
    data_table.column("bruise", "Bruise", sortable: false, numeric: true, has_data: false),
  ]
  live table = data_table.table(@rows, row => "{row.index}", @columns)

  <data_table.Table table={@table} label="Layers and bruises on each side" cards={false}>
    view cell(row, field) {
      side = orange.sides[row.index]
      match field {
        "side" => <strong>"{row.index + 1}"</strong>
        "layers" => <Layers side={side}/>
        else => if side.bruise == 0 {
          <span class="muted">"none"</span>
        } else {
          <b class="hurt">"{side.bruise}"</b>
        }
      }
    }
  </data_table.Table>
}

view Layers(side: Side) {
  if side.stack.is_empty() {
    <span class="muted">"bare peel"</span>
  } else {
    <ol class="layers">
      for index, layer in layers_of(side.stack) key index {
        <li><Swatch material={layer.material}/>{layer.describe()}</li>
      }
    </ol>
  }
}

view Recap(encounter: Encounter) {
  hazard = encounter.hazard

  <li class.bruising={encounter.bruise > 0}>
    <strong><HazardIcon kind={hazard.kind}/>{hazard.name}</strong>
    <small>
      if encounter.bruise > 0 {
        "−{encounter.bruise}, needed more {hazard.kind.blow.best_coat.label}"
      } else if encounter.blows == 0 {
        "Cleared"
      } else {
        "{encounter.blows.with_noun("blow", "blows")} stopped"
      }
    </small>
  </li>
}
