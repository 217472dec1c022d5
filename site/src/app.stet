// The Long Way Down: roll an orange from a mountaintop to a picnic by the sea.
import ./finish { Finish }
import ./game
import ./hud { Hud }
import ./stage { Stage }

const hold_keys = [" ", "ArrowDown"]

fn key_down(event: KeyEvent) {
  if game.phase == :rolling and hold_keys.has(event.key) {
    event.prevent_default()
    game.press(:key(event.key))
  }
}

view Page() {
  <main on.keydown={key_down(event)} on.keyup={game.release(:key(event.key))}>
    <Stage/>
    match game.phase {
      :choosing => <button class="primary start" autofocus on.click={game.start()}>
        "Drop the orange"
      </button>
      :rolling => <Hud>""</Hud>
      :arrived => <Finish/>
    }
  </main>
}
