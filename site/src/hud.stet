// What lies over the slope during a run: the map, the hints, and the gauge of the coat.
import ./art/colors { ground_color }
import ./game
import ./hold
import ./parts { HazardIcon, Section, Swatch, TooBruised }
import ./practice { Practice }
import ./rules/forecast { Forecast, forecast }
import ./rules/orange { side_count }
import ./rules/verdict { easy_peel_limit, is_too_bruised }

live orange = game.run.orange
live coming = forecast(game.run, game.route)
live blow = @coming?.hazard.blow()

live hint: Text = if game.get_ready.running {
  "Get ready…"
} else {
  game.route.span_at(game.run.body.x).stretch.hint
}

fn percent_along(x: F64) -> F64 { (game.route.progress_at(x) * 100.0).round_to(1) }

pub view Hud(children: view()) {
  <div class="hud">
    <header>
      <p class="freshness paper"><strong>"{@orange.freshness()}%"</strong>" fresh"</p>
      <TrailMap/>
      children()
    </header>
    <div>
      <Practice/>
      <div class="hints" role="status">
        if not @hint.is_empty() { <p class="hint paper" key={@hint}>{@hint}</p> }
      </div>
    </div>
    <footer>
      <section class="gauge paper" aria-label="What's ahead">
        <Section orange={@orange} blow={@blow} label={gauge_label()}/>
        if @coming is some(coming) { <NextHazard coming={coming}/> } else { <HomeStretch/> }
      </section>
      <p class="control paper" class.held={hold.is_held}>
        <strong>
          if hold.is_held { "Rolling" } else { "Bouncing" }
        </strong>
        <small>
          if hold.is_held { "Let go to bounce" } else { "Hold Space, or press anywhere, to roll" }
        </small>
      </p>
    </footer>
  </div>
}

fn gauge_label() -> Text {
  coming_blow = @blow else return "The orange's coat"
  figures = @orange.sides.map(side => "{side.protection(coming_blow.kind)}")
  "Protection on each side: {figures.join(", ")}"
}

view TrailMap() {
  marks = game.descent.marks.size.with_noun("mark", "marks")

  <div class="map paper" role="img" aria-label="Map of {game.trail.title}, with {marks}">
    <div class="grounds">
      for index, span in game.route.spans key index {
        <span
          style.flex-grow={span.stretch.length}
          style.background-color={ground_color(span.stretch.ground)}
        >
          if span.stretch.hazard is some(hazard) { <HazardIcon kind={hazard.kind}/> }
        </span>
      }
      for index, mark in game.descent.marks key index {
        <i class="mark" style.left="{percent_along(mark.run.body.x)}%"></i>
      }
      <i class="you" style.left="{percent_along(game.run.body.x)}%"></i>
    </div>
  </div>
}

view NextHazard(coming: Forecast) {
  hazard = coming.hazard
  ready = @orange.sides_ready_for(hazard.blow())

  <div class="forecast">
    <small>
      if coming.meters == 0 { "Now" } else { "In {coming.meters} m" }
    </small>
    <h2><HazardIcon kind={hazard.kind}/>{hazard.name}</h2>
    <p>"Hits with " <strong>"force {hazard.force}"</strong></p>
    <p>
      "Wear "
      for index, coat in hazard.advised_coats() key index {
        if index > 0 { " or " }
        <strong class="coat"><Swatch material={coat}/>{coat.label}</strong>
      }
    </p>
    <p class="readiness" class.ready={ready == side_count}>"{ready} of {side_count} sides ready"</p>
  </div>
}

view HomeStretch() {
  coat = @orange.total_coat()
  is_ruined = is_too_bruised(@orange)

  <div class="forecast">
    <small>"No more hazards"</small>
    <h2>"The picnic"</h2>
    if is_ruined {
      <TooBruised/>
    } else {
      <p>"Aim for " <strong>"{easy_peel_limit} mm"</strong> " or less"</p>
    }
    <p><Swatch material={:snow}/>"{@orange.total_of(:snow)} mm of snow left"</p>
    // Red or green would be advice too, so a ruined orange's coat is only measured.
    <p class.readiness={not is_ruined} class.ready={not is_ruined and coat <= easy_peel_limit}>
      "{coat} mm of coat"
    </p>
  </div>
}
