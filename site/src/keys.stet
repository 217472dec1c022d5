// The shortcuts. A key that goes down in a dialog never leaves it, so each dialog calls `key_down`
// too.
import widgets/shortcuts { Command }
import ./game
import ./hold
import ./sound

type Action = pause | go_back | undo | restart | mute

const mute = Command { id: Action.mute, label: "Mute", keys: "m" }

const commands_in_run = [
  Command { id: Action.pause, label: "Pause", keys: "p" },
  Command { id: Action.pause, label: "Pause", keys: "escape" },
  Command { id: Action.go_back, label: "Go back", keys: "b" },
  Command { id: Action.undo, label: "Undo", keys: "u" },
  Command { id: Action.restart, label: "Start over", keys: "r" },
  mute,
]

// Before a run, Escape is left to close the guide.
live commands: List<Command<Action>> = if game.phase == :choosing {
  [mute]
} else {
  commands_in_run
}

var listener = shortcuts.Listener()

pub fn key_down(event: KeyEvent) {
  if hold.key_down(event, game.phase != :rolling) { return }

  // The listener takes a repeat too, or a held Escape would close the pause that it opened.
  action = @listener.press(event, @commands) else return
  if event.repeat { return }
  match action {
    :pause => if game.phase == :paused { game.resume() } else { game.pause() }
    :mute => sound.toggle()
    :go_back => game.go_back()
    :undo => game.undo()
    :restart => game.start()
  }
}
