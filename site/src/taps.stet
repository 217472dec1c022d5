// Taps on buttons and trails. A browser clicks only for a finger that's alone on the screen, and
// then on whatever is under it as it lifts. So the page follows each finger, and clicks by itself.
import browser

// A finger that went down on a button, and may yet press it.
data Tap { button: HTMLElement, has_moved: Bool = false }

var taps = Map<Int, Tap>()

// These are touch events, since a browser stops sending pointer events for every finger once it
// takes one of them for a swipe.
pub fn hear_taps() {
  document.on_touchstart(event => {
    for finger in event.changed_touches { put_down(finger) }
  })

  document.on_touchmove(event => {
    for finger in event.changed_touches {
      if edit @taps.get(finger.identifier) is some(tap) { tap.has_moved = true }
    }
  })

  document.on_touchend(event => {
    for finger in event.changed_touches { lift(finger, event) }
  })

  document.on_touchcancel(event => {
    for finger in event.changed_touches { _ = @taps.swap_remove(finger.identifier) }
  })

  document.on_scroll(_ => forget_swipes(), capture: true)
  if window.visual_viewport is some(viewport) {
    viewport.on_scroll(_ => forget_swipes())
    viewport.on_resize(_ => forget_swipes())
  }
}

fn put_down(finger: Touch) {
  _ = @taps.swap_remove(finger.identifier)
  button = finger.target.as<Element>()?.closest("button, label")?.as<HTMLElement>() else return

  // A near miss is left to the browser, which may forgive it.
  if is_on(finger, button) { @taps[finger.identifier] = Tap { button } }
}

fn lift(finger: Touch, event: TouchEvent) {
  tap = @taps.swap_remove(finger.identifier) else return

  // This stops the browser's own click.
  if event.cancelable { event.prevent_default() }
  if is_on(finger, tap.button) { press(tap.button) }
}

// A finger that scrolls or zooms takes its button along, and so would still lift on it.
fn forget_swipes() { @taps.retain((_, tap) => not tap.has_moved) }

fn is_on(finger: Touch, button: HTMLElement) -> Bool {
  box = button.get_bounding_client_rect()
  box.left <= finger.client_x <= box.right and box.top <= finger.client_y <= box.bottom
}

// Of two buttons that are let go together, the first may take the second off the screen.
action press(button: HTMLElement) {
  queue if running

  if not button.is_connected { return }
  button.focus(focus_visible: false, prevent_scroll: true)
  await button.click()
  await next_draw()
}
