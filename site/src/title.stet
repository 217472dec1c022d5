// The first screen, where the player picks a trail.
import icons { Icon }
import widgets/tooltips
import ./game
import ./guide { Guide }
import ./parts { RibbonIcon }
import ./rules/trails { Trail }
import ./rules/verdict { Ribbon }
import ./saving

pub view Title() {
  var shows_guide = false

  <section class="title paper">
    <hgroup>
      <h1>"The Long Way Down"</h1>
      <p>"One orange, one mountain, and a picnic by the sea."</p>
    </hgroup>
    <dl>
      <div><dt>"Hold"</dt><dd>"to roll, and gather snow, mud and sand."</dd></div>
      <div><dt>"Let go"</dt><dd>"to bounce it off, one side at a time."</dd></div>
    </dl>
    <div class="trails" role="group" aria-label="Trail">
      for trail in Trail.all { <TrailChoice trail={trail}/> }
    </div>
    <footer>
      <button class="primary" autofocus on.click={game.start()}>"Drop the orange"</button>
      <button on.click={@shows_guide = true}><Icon name={icons.book_open}/>"How to play"</button>
    </footer>
  </section>
  <tooltips.Tooltips/>
  if @shows_guide { <Guide on.close={@shows_guide = false}/> }
}

view TrailChoice(trail: Trail) {
  best = saving.logbook.best_on(trail)

  <label class="trail">
    <input
      type="radio"
      name="trail"
      aria-label={trail.title}
      checked={game.trail == trail}
      on.change={game.choose(trail)}
    />
    <span class="name"><strong>{trail.title}</strong><small>{trail.blurb}</small></span>
    if best is some(record) {
      <span class="best" data-tip="The highest freshness of any finished run">
        "{record.freshness}%"
      </span>
    }
    <span class="rosettes">
      for ribbon in Ribbon.all {
        <RibbonIcon ribbon={ribbon} is_won={best?.ribbons.has(ribbon) else false}/>
      }
    </span>
  </label>
}
