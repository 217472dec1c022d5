// The picnic's verdict, with the cutaway of the orange as it arrived.
import browser
import fields
import icons { Icon }
import extra/data_table
import ./game
import ./parts { HazardIcon, RibbonIcon, Section, Swatch, TooBruised }
import ./rules/cutaway { layers_of }
import ./rules/material { Material }
import ./rules/orange { Orange }
import ./rules/verdict { Encounter, Ribbon, encounters, headline, is_too_bruised }
import ./saving

pub view Finish() {
  orange = game.run.orange

  <div class="backdrop">
    // The panel takes the focus, and not a button, since Space may well still be down.
    <section class="finish paper" aria-label="At the picnic" tabindex="-1" autofocus>
      <header>
        <hgroup>
          <p>"{game.trail.title}, in {game.run.seconds().to_fixed(1)} seconds"</p>
          <h1>{headline(orange.freshness())}</h1>
          <p class="totals">"{orange.freshness()}% fresh, in {orange.total_coat()} mm of coat"</p>
          if is_too_bruised(orange) { <TooBruised/> }
        </hgroup>
        <ul class="ribbons">
          for ribbon in Ribbon.all {
            <Award
              ribbon={ribbon}
              is_earned={ribbon.is_won_by(orange)}
              is_practice={game.descent.is_practice}
              is_new={saving.gains.ribbons.has(ribbon)}
            />
          }
        </ul>
      </header>
      <div class="cutaway">
        <Section orange={orange} blow={none} label="Cutaway of the orange"/>
        <SideTable orange={orange}/>
      </div>
      <div class="report">
        <ul class="encounters" aria-label="Hazards">
          for index, encounter in encounters(game.route, game.run.knocks) key index {
            <Recap encounter={encounter}/>
          }
        </ul>
        <button class="small" on.click={game.try_again(none)}>
          <Icon name={icons.rewind}/>
          "Try the home stretch"
        </button>
      </div>
      <footer>
        <button class="primary" on.click={game.start()}>
          <Icon name={icons.rotate_ccw}/>
          "Roll again"
        </button>
        <button on.click={game.choose(game.trail)}>"Choose a trail"</button>
        if game.descent.is_practice { <p class="unsaved">"Practice: nothing is saved."</p> }
        if saving.gains.is_best { <p class="new-best">"Your best on this trail"</p> }
      </footer>
    </section>
  </div>
}

view Award(ribbon: Ribbon, is_earned: Bool, is_practice: Bool, is_new: Bool) {
  is_won = is_earned and not is_practice

  <li class.won={is_won}>
    <RibbonIcon ribbon={ribbon} is_won={is_won}/>
    <strong>{ribbon.title}</strong>
    if is_new { <span class="new">"New"</span> }
    if is_earned and is_practice { <span class="would-win">"Would win"</span> }
    <small>{ribbon.goal}</small>
  </li>
}

view Recap(encounter: Encounter) {
  var is_open = false

  hazard = encounter.hazard
  bruise = encounter.bruise()
  advice = hazard.advised_coats().map(coat => coat.label).join(" or ")

  <li>
    <div class="encounter" class.bruising={bruise > 0}>
      <button class="plain opener" aria-expanded={@is_open} on.click={@is_open = not @is_open}>
        <strong>
          <HazardIcon kind={hazard.kind}/>
          {hazard.name}
          <Icon name={if @is_open { icons.chevron_up } else { icons.chevron_down }}/>
        </strong>
        <small>
          if bruise > 0 {
            "−{bruise}, needed more {advice}"
          } else if encounter.blows.is_empty() {
            "Cleared"
          } else {
            "{encounter.blows.size.with_noun("blow", "blows")} stopped"
          }
        </small>
      </button>
      <button
        class="plain retry"
        aria-label="Try again: {hazard.name}"
        on.click={game.try_again(hazard)}
      >
        "Try again"
      </button>
    </div>
    if @is_open {
      <div class="blows" on.mount={element.scroll_into_view(block: :nearest)}>
        <h2>{hazard.name}</h2>
        if encounter.blows.is_empty() {
          <p>"Cleared"</p>
        } else {
          <BlowTable encounter={encounter}/>
        }
      </div>
    }
  </li>
}

// One row of a table: a side, its layers, any figures that go between, and its bruise.
data Row { index: Int, side: Int, stack: List<Material>, figures: List<Int> = [], bruise: Int }
Row is fields.Fields

view SideTable(orange: Orange) {
  live rows = List.filled_by(orange.sides.size, index => {
    side = orange.sides[index]
    Row { index, side: index, stack: side.stack, bruise: side.bruise }
  })

  <LayerTable label="Layers and bruises on each side" rows={@rows} unhurt="none"/>
}

view BlowTable(encounter: Encounter) {
  live rows = List.filled_by(encounter.blows.size, index => {
    blow = encounter.blows[index]
    figures: List<Int> = [blow.impact.protection, blow.hazard.force]
    Row { index, side: blow.side, stack: blow.stack, figures, bruise: blow.impact.bruise }
  })

  <LayerTable
    label="Blows at {encounter.hazard.name}"
    rows={@rows}
    figure_headings={["Protection", "Force"]}
    unhurt="stopped"
  />
}

fn column(field: Str, heading: Str, numeric: Bool = false) -> data_table.Column {
  data_table.column(field, heading, sortable: false, numeric: numeric, has_data: false)
}

// `unhurt` is the word for a bruise of 0.
view LayerTable(label: Str, rows: List<Row>, figure_headings: List<Text> = [], unhurt: Str) {
  live columns = [column("side", "Side"), column("layers", "Layers, from the peel out")][..]
    + figure_headings.map(heading => column(heading, heading, numeric: true))
    + [column("bruise", "Bruise", numeric: true)]

  live table = data_table.table(rows, row => "{row.index}", @columns)

  <data_table.Table table={@table} label={label} cards={false}>
    view cell(row, field) {
      match field {
        "side" => <strong>"{row.side + 1}"</strong>
        "layers" => <Layers stack={row.stack}/>
        "bruise" => <Bruise points={row.bruise} unhurt={unhurt}/>
        else => "{row.figures[figure_headings.find(field) else panic("there's no such column")]}"
      }
    }
  </data_table.Table>
}

view Layers(stack: [Material]) {
  if stack.is_empty() {
    <span class="muted">"bare peel"</span>
  } else {
    <ol class="layers">
      for index, layer in layers_of(stack) key index {
        <li><Swatch material={layer.material}/>{layer.describe()}</li>
      }
    </ol>
  }
}

view Bruise(points: Int, unhurt: Str) {
  if points == 0 { <span class="muted">{unhurt}</span> } else { <b class="hurt">"{points}"</b> }
}
