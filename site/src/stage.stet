// The canvas that fills the window. Pressing anywhere on it holds the button.
import browser
import ./art/camera { Camera }
import ./art/fruit { Mood }
import ./art/landmarks { picnic_width }
import ./art/paint { Pen }
import ./art/scene { Scene, draw_scene }
import ./game
import ./hold

// The windows in which finish.css puts its panel beside the picnic.
const large_window = "(min-width: 1280px) and (min-height: 800px)"

// Every orange rolls at least this far past the line before it stops.
const least_coast = 90.0

pub view Stage() {
  <canvas
    id="stage"
    role="img"
    aria-label="The mountainside"
    on.mount={await animate(element)}
    on.pointerdown={if event.button == 0 { hold.pointer_down(event.id) }}
    // With a handler for moves, the canvas hears of a release that happens outside it.
    on.pointermove={}
    on.pointerup={hold.pointer_up(event.id)}
    on.pointercancel={hold.pointer_up(event.id)}
    // Otherwise a short hold is a click, on whatever has come up under the finger since.
    on.touchend.prevent={}
    on.contextmenu={event.prevent_default()}
  ></canvas>
}

fn animate(canvas: HTMLCanvasElement) {
  pen = canvas.get_context("2d") else return
  var last_frame = await Window.next_frame()
  loop {
    now = await Window.next_frame()

    // A hidden tab gets no frames, so a long gap counts as a short one.
    game.advance(min(now - last_frame, 100.0) / 1000.0)
    last_frame = now
    fit_to_window(canvas)
    draw(pen, F64(canvas.width), F64(canvas.height), now / 1000.0)
  }
}

fn fit_to_window(canvas: HTMLCanvasElement) {
  (width, height) = Window.size()
  density = min(window.device_pixel_ratio, 2.0)
  across = (F64(width) * density).to_int_clamped(1, 8192)
  down = (F64(height) * density).to_int_clamped(1, 8192)
  if canvas.width != across { canvas.width = across }
  if canvas.height != down { canvas.height = down }
}

fn draw(pen: Pen, width: F64, height: F64, seconds: F64) {
  body = game.frame.shown_body(game.run)
  camera = Camera.on(body.x, game.frame.eye_level + shake(seconds), width, height)
  draw_scene(pen, with_picnic_in_view(camera, body.x), Scene {
    route: game.route,
    run: game.run,
    effects: game.frame.effects,
    body,
    mood: mood(),
    seconds,
  })
}

// The camera moves as the orange coasts, so it's in place by the time that the panel shows.
fn with_picnic_in_view(camera: Camera, x: F64) -> Camera {
  line = game.route.length
  if x <= line or not Window.matches_media(large_window) { return camera }

  camera.making_room(line - 30.0, line + picnic_width + 10.0, min((x - line) / least_coast, 1.0))
}

fn shake(seconds: F64) -> F64 {
  if game.phase != :rolling or Window.matches_media("(prefers-reduced-motion: reduce)") {
    return 0.0
  }

  9.0 * game.frame.effects.jolt * (seconds * 70.0).sin()
}

fn mood() -> Mood {
  if game.phase != :rolling { return :calm }
  if game.frame.effects.pain > 0.0 { return :hurt }
  if game.run.falling_from is not none { return :alarmed }
  if hold.is_held { :intent } else { :gleeful }
}
