// What lies over the slope only in a run that has gone back.
import icons { Icon }
import ./game

pub view Practice() {
  <div class="practice" role="status">
    if game.descent.is_practice { <p class="tag paper">"Practice"</p> }
    if game.can_undo {
      <button class="paper" on.click={game.undo()}>
        <Icon name={icons.undo_2}/>
        "Undo"
      </button>
    }
    if game.descent.pass_to_show() is some(pass) {
      <p class="pass paper" class.bruising={pass.bruise > 0}>{pass.describe()}</p>
    }
  </div>
}
