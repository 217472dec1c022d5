// The Long Way Down: roll an orange from a mountaintop to a picnic by the sea.
import icons { Icon }
import ./finish { Finish }
import ./game
import ./hold
import ./hud { Hud }
import ./keys { key_down }
import ./pause { Pause }
import ./saving
import ./sound
import ./stage { Stage }
import ./taps { hear_taps }
import ./title { Title }

// Nothing is saved but a run that has crossed the line and isn't practice, and the mute setting.
claim never uses Storage.set except [saving.enter_in_logbook, sound.toggle]

// A key that's let go in another window is never reported, and nobody there is watching the slope.
task pause_when_away {
  loop {
    await Window.wait_for(["blur", "visibilitychange"])
    hold.release_all()
    game.pause()
  }
}

view Page() {
  <main
    class="light"
    tabindex="-1"
    on.mount={hear_taps()}
    on.keydown={key_down(event)}
    on.keyup={hold.key_up(event)}
  >
    <Stage/>
    match game.phase {
      :choosing => <Title/>
      :rolling | :paused => <Hud><Buttons/></Hud>
      :arrived => <Finish/>
    }
    if game.phase == :paused { <Pause/> }
  </main>
}

view Buttons() {
  <button
    class="round paper"
    aria-label="Mute"
    aria-pressed={sound.is_muted}
    on.click={sound.toggle()}
  >
    <Icon name={if sound.is_muted { icons.volume_x } else { icons.volume_2 }}/>
  </button>
  <button
    class="round paper"
    aria-label="Go back"
    on.click={game.go_back()}
    // A held Enter would press the button over and over, all the way to the summit.
    on.keydown.enter={if event.repeat { event.prevent_default() }}
  >
    <Icon name={icons.rewind}/>
  </button>
  <button class="round paper" aria-label="Pause" on.click={game.pause()}>
    <Icon name={icons.pause}/>
  </button>
}
