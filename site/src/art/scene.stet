// One frame of the game, from the sky at the back to the orange at the front.
import browser
import math { pi }
import ../rules/body { Body }
import ../rules/route { Route }
import ../rules/run { Run }
import ./backdrop { draw_backdrop }
import ./camera { Camera }
import ./effects { Effects }
import ./fruit { Mood, draw_orange }
import ./hazards { draw_gulls, draw_obstacles }
import ./land { draw_land }
import ./landmarks { draw_blanket, draw_picnic, draw_summit }
import ./paint { Pen, oval }
import ./scenery { draw_scenery }
import ./turf { draw_turf }

// `body` is the run's, as it is between two steps, and `seconds` is the time on the page's clock.
pub data Scene {
  route: read Route,
  run: read Run,
  effects: read Effects,
  body: Body,
  mood: Mood,
  seconds: F64,
}

pub fn draw_scene(pen: Pen, camera: Camera, scene: Scene) {
  (route, run, seconds) = (scene.route, scene.run, scene.seconds)
  pen.set_transform(camera.zoom, 0, 0, camera.zoom, 0, 0)
  draw_backdrop(pen, camera, route.progress_at(scene.body.x), seconds)

  pen.translate(-camera.left, -camera.top)
  draw_summit(pen, camera, run.seconds())
  draw_scenery(pen, camera, route)
  draw_picnic(pen, camera, route, 0.75 + 0.25 * (seconds * 7.0).sin())
  draw_obstacles(pen, camera, route, scene.effects.smashed)
  draw_land(pen, camera, route)
  draw_turf(pen, camera, route, seconds)
  draw_blanket(pen, camera, route)
  draw_shadow(pen, route, scene.body)
  draw_orange(pen, run.orange, scene.body, scene.mood)
  top = scene.body.y - scene.body.radius_toward(run.orange, -pi / 2.0)
  draw_gulls(pen, camera, route, (scene.body.x, top), seconds)
  scene.effects.draw(pen)
}

fn draw_shadow(pen: Pen, route: Route, body: Body) {
  level = route.level_at(body.x)
  size = 2400.0 / (max(level - body.y, 0.0) + 40.0)
  tilt = route.slope_at(body.x).atan()
  oval(pen, body.x - 4.0, level + 5.0, size, size / 7.0, "rgb(30 20 60 / 0.2)", tilt: tilt)
}
