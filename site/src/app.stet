// The Long Way Down: roll an orange from a mountaintop to a picnic by the sea.
import icons { Icon }
import widgets/shortcuts { Command }
import ./finish { Finish }
import ./game
import ./hud { Hud }
import ./pause { Pause }
import ./sound
import ./stage { Stage }
import ./title { Title }

// Nothing is saved but a run that has crossed the line, and the mute setting.
claim never uses Storage.set except [game.cross_the_line, sound.toggle]

const hold_keys = [" ", "ArrowDown"]

type Action = pause | restart | mute

const commands = [
  Command { id: Action.pause, label: "Pause", keys: "p" },
  Command { id: Action.pause, label: "Pause", keys: "escape" },
  Command { id: Action.restart, label: "Start over", keys: "r" },
  Command { id: Action.mute, label: "Mute", keys: "m" },
]

var listener = shortcuts.Listener()

fn key_down(event: KeyEvent) {
  // A key that's still down at the picnic goes on repeating, and would scroll the cutaway away.
  is_still_down = game.is_gripped_by(:key(event.key))
  if is_still_down or (game.phase == :rolling and hold_keys.has(event.key)) {
    event.prevent_default()
    game.press(:key(event.key))
    return
  }

  if event.repeat { return }
  match (@listener.press(event, commands) else return) {
    :pause => game.pause()
    :mute => sound.toggle()
    :restart => if game.phase != :choosing { game.start() }
  }
}

fn key_up(event: KeyEvent) {
  // Some browsers press a focused button when Space comes up.
  if game.is_gripped_by(:key(event.key)) { event.prevent_default() }
  game.release(:key(event.key))
}

// A key that's let go in another window is never reported, and nobody there is watching the slope.
task pause_when_away {
  loop {
    await Window.wait_for(["blur", "visibilitychange"])
    game.release_all()
    game.pause()
  }
}

view Page() {
  <main class="light" tabindex="-1" on.keydown={key_down(event)} on.keyup={key_up(event)}>
    <Stage/>
    match game.phase {
      :choosing => <Title/>
      :rolling | :paused => <Hud><Buttons/></Hud>
      :arrived => <Finish/>
    }
    if game.phase == :paused { <Pause/> }
  </main>
}

view Buttons() {
  <button
    class="round paper"
    aria-label="Mute"
    aria-pressed={sound.is_muted}
    on.click={sound.toggle()}
  >
    <Icon name={if sound.is_muted { icons.volume_x } else { icons.volume_2 }}/>
  </button>
  <button class="round paper" aria-label="Pause" on.click={game.pause()}>
    <Icon name={icons.pause}/>
  </button>
}
