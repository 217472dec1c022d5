// The dialog that shows while a run is paused.
import widgets/dialog
import ./game
import ./keys { key_down }

pub view Pause() {
  <dialog.Dialog aria-label="Paused" on.close={game.resume()} on.keydown={key_down(event)}>
    <div class="stack">
      <h2>"Paused"</h2>
      <div class="row">
        <button class="primary" autofocus on.click={game.resume()}>"Carry on"</button>
        <button on.click={game.start()}>"Start over"</button>
        <button on.click={game.go_back()}>"Go back"</button>
        if game.can_undo { <button on.click={game.undo()}>"Undo"</button> }
        <button on.click={game.choose(game.trail)}>"Choose a trail"</button>
      </div>
    </div>
  </dialog.Dialog>
}
