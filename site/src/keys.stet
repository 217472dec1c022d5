// The keyboard. A key that goes down in a dialog never leaves it, so each dialog calls `key_down`
// too.
import widgets/shortcuts { Command }
import ./game
import ./sound

const hold_keys = [" ", "ArrowDown"]

type Action = pause | go_back | undo | restart | mute

const mute = Command { id: Action.mute, label: "Mute", keys: "m" }

const commands_in_run = [
  Command { id: Action.pause, label: "Pause", keys: "p" },
  Command { id: Action.pause, label: "Pause", keys: "escape" },
  Command { id: Action.go_back, label: "Go back", keys: "b" },
  Command { id: Action.undo, label: "Undo", keys: "u" },
  Command { id: Action.restart, label: "Start over", keys: "r" },
  mute,
]

// Before a run, Escape is left to close the guide.
live commands: List<Command<Action>> = if game.phase == :choosing {
  [mute]
} else {
  commands_in_run
}

var listener = shortcuts.Listener()

pub fn key_down(event: KeyEvent) {
  // A Mac never reports that a key has come up while Command is down, so that hold would stick.
  if hold_keys.has(event.key) and not event.meta {
    // A repeat isn't a press, or it would take hold again after leaving the window has let go.
    if not event.repeat { game.press(:key(event.key)) }
    keep_from_menu(event)
    return
  }

  // The listener takes a repeat too, or a held Escape would close the pause that it opened.
  action = @listener.press(event, @commands) else return
  if event.repeat { return }
  match action {
    :pause => if game.phase == :paused { game.resume() } else { game.pause() }
    :mute => sound.toggle()
    :go_back => game.go_back()
    :undo => game.undo()
    :restart => game.start()
  }
}

pub fn key_up(event: KeyEvent) {
  if not hold_keys.has(event.key) { return }
  keep_from_menu(event)
  game.release(:key(event.key))
}

// A key that has held in a run may still be down in a pause or at the picnic. It would scroll the
// cutaway away as it repeats, or press a button as it comes up.
fn keep_from_menu(event: KeyEvent) {
  if not game.belongs_to_menu(:key(event.key)) { event.prevent_default() }
}
