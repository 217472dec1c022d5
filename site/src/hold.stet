// What's holding the orange: Space, ↓ or a press that began on the slope.

const hold_keys = [" ", "ArrowDown"]

// Several of these can be down at once.
type Grip = key(Text) | pointer(Int)

// A key that goes down in a menu holds too, but the menu may act on it until there's been a run.
type Owner = run | menu

var grips = Map<Grip, Owner>()
pub live is_held = not @grips.is_empty()

// Returns false for a key that doesn't hold.
pub fn key_down(event: KeyEvent, is_in_menu: Bool) -> Bool {
  // A Mac never reports that a key has come up while Command is down, so that hold would stick.
  if not hold_keys.has(event.key) or event.meta { return false }

  // A repeat isn't a press, or it would take hold again after leaving the window has let go.
  if not event.repeat {
    @grips[:key(event.key)] = if is_in_menu { :menu } else { :run }
  }

  keep_from_menu(event)
  true
}

pub fn key_up(event: KeyEvent) {
  if not hold_keys.has(event.key) { return }
  keep_from_menu(event)
  _ = @grips.swap_remove(:key(event.key))
}

// A key that has held in a run may still be down in a pause or at the picnic. It would scroll the
// cutaway away as it repeats, or press a button as it comes up.
fn keep_from_menu(event: KeyEvent) {
  if @grips.get(:key(event.key)) != some(Owner.menu) { event.prevent_default() }
}

pub fn pointer_down(id: Int) { @grips[:pointer(id)] = :run }

pub fn pointer_up(id: Int) { _ = @grips.swap_remove(:pointer(id)) }

// This is called whenever a run begins or carries on.
pub fn give_all_to_run() {
  for _, edit owner in @grips { owner = :run }
}

pub fn release_all() { @grips.clear() }
