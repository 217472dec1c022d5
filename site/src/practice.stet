// What lies over the slope only in a run that has gone back.
import ./game

pub view Practice() {
  <div class="practice" role="status">
    if game.descent.is_practice { <p class="tag paper">"Practice"</p> }
  </div>
}
