import test_tabs { BrowserTab, css, wait }
import ../helpers { open_game, send }
import ../rules/camera { Camera }
import ../rules/cloud { Cloud }
import ../rules/physics { Launch }
import ../rules/vector { Vector, toward }

with test_tabs

const five_planets = CloudId { level: :deep, number: 6 }

// A texel has the color of its top left corner, which shifts the texture by half of one.
fn texture_color(point: Vector) -> Color {
  shift = reach / F64(texture_size)
  dust_at(point.x - shift, point.y - shift, noise_for(five_planets), five_planets.level).0
}

// Returns the color of still dust that has nothing drawn on it. No planet goes into this.
fn bare_color(point: Vector) -> Color {
  turned = toward(point.bearing() - F64(2).to_degrees()) * point.length()
  texture_color(point) * 0.7 + texture_color(turned) * 0.3
}

// The canvas blends neighboring texels, so it can be a few shades from the exact color.
fn is_bare(tab: BrowserTab, point: Vector) -> Bool {
  box = tab.bounding_box(css("canvas"))
  lens = Camera { width: box.width, height: box.height }
  pixel = Vector { x: box.width, y: box.height } / 2.0 + point * lens.scale()
  (left, top) = (pixel.x.floor(), pixel.y.floor())
  shown = tab.color_at(css("canvas"), left, top)
  bare = bare_color(lens.point_at(left + 0.5, top + 0.5))
  error = Color { red: F64(shown.r), green: F64(shown.g), blue: F64(shown.b) } - bare
  shown.a == 255 and [error.red, error.green, error.blue].all(part => part.abs() <= 4.0)
}

test "there's only bare dust over the planets and a beacon's true path, until it's blown away" {
  set_time_limit(120s)
  planets = Cloud(five_planets).planets
  launch = Launch { bearing: 210, angle: 10, speed: 4 }

  // These keep clear of the grid's dots, the launcher and the straight path that it predicts.
  on_planets = planets.bodies().map(planet => planet.at + Vector { x: 0.8, y: 0.8 })
  on_path = planets.fly(launch).path.chunks(15).map(steps => steps[0]).filter(point => {
    dot = Vector { x: (point.x / 10.0).round(), y: (point.y / 10.0).round() } * 10.0
    off_course = (point - launch.start()).cross(toward(launch.heading())).abs()
    point.distance_to(dot) > 1.0 and off_course > 1.5 and point.distance_to(launch.start()) > 30.0
  })

  expect on_planets.size == 5 and on_path.size >= 10
  secrets = on_planets + on_path

  tab = open_game(address: "/?cloud={five_planets.code()}")
  tab.set_reduced_motion(true)
  wait(500ms)
  expect on_planets.filter(point => not is_bare(tab, point)) == []

  // It looks during the flight, after the crash, and once the beacon has been given up.
  send(tab, launch.bearing, launch.angle, launch.speed)
  for pause in [1.5s, 1s, 4s] {
    wait(pause)
    expect secrets.filter(point => not is_bare(tab, point)) == []
  }

  tab.click("Blow the dust away")
  wait(500ms)
  expect secrets.filter(point => not is_bare(tab, point)) == []
  tab.click("Blow it away")
  wait(500ms)
  expect secrets.filter(point => is_bare(tab, point)) == []
}
