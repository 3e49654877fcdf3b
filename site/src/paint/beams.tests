import test_tabs { BrowserTab, wait }
import ../helpers { color_at, open_game, send }
import ../rules/cloud { Cloud, CloudId, Level }
import ../rules/beam_shape { shape_from_straight_legs }
import ../rules/physics { Launch }
import ../rules/vector { Vector, toward }

with test_tabs

fn green_at(tab: BrowserTab, point: Vector) -> Int { color_at(tab, point.x, point.y).g }

test "a beam stops at the rim" {
  tab = open_game(address: "/?cloud=deep-77")
  tab.set_reduced_motion(true)

  // This beacon's beam starts by the top of the rim, and points east across it.
  (inside, outside) = (Vector { x: 22.0, y: -95.0 }, Vector { x: 27.0, y: -100.5 })
  (dim, dark) = (green_at(tab, inside), color_at(tab, outside.x, outside.y))
  send(tab, 270, 0, 18)
  send(tab, 0, 10, 18)
  wait(4s)
  expect green_at(tab, inside) > dim + 30 and color_at(tab, outside.x, outside.y) == dark
}

test "a beam reaches 75 units or the rim, whichever is nearer" (bearing: u8, pull: u8) {
  crossing = toward(F64(bearing) * 1.5) * each(0.0, 40.0, 99.9)
  shape = BeamShape { inward_leg: [], crossing, outward_leg: [], turn: 5.0, pull: F64(pull) * 1.5 }
  for degrees in -17..=17 {
    end = ray_end(shape, degrees)
    expect (end - crossing).dot(toward(shape.pull)) > 0.0
    expect max(end.length() - 100.0, end.distance_to(crossing) - 75.0).abs() < 1e-6
  }
}

// Returns a beacon whose beam lights the middle of the cloud, where the dust is brightest.
fn beam_through_middle(id: CloudId) -> (Launch, BeamShape) {
  planets = Cloud(id).planets
  for bearing in 0..360 by 10 {
    for angle in -60..=60 by 5 {
      launch = Launch { bearing, angle, speed: 14 }
      :emerged(exit) = planets.fly(launch).outcome else continue
      shape = shape_from_straight_legs(launch, exit) else continue
      if (shape.crossing + toward(shape.pull) * 37.0).length() < 35.0 { return (launch, shape) }
    }
  }

  panic("no beam lights the middle")
}

test "halfway along, a beam is still plain on every level's dust, whether or not it's chosen" {
  set_time_limit(120s)
  id = CloudId { level: each(Level.all), number: 3 }
  (launch, shape) = beam_through_middle(id)
  tab = open_game(address: "/?cloud={id.code()}")
  tab.set_reduced_motion(true)
  tab.press("p")
  middle = shape.crossing + toward(shape.pull) * 37.0
  bare = green_at(tab, middle)
  send(tab, launch.bearing, launch.angle, launch.speed)
  wait(4s)
  expect green_at(tab, middle) > bare + 40

  // This one grazes the rim, far from the beam.
  send(tab, launch.bearing, 70, 20)
  wait(2s)
  expect green_at(tab, middle) > bare + 10
  across_edge = List.filled_by(9, step => {
    green_at(tab, shape.crossing + toward(shape.pull + 15.0 + 0.5 * F64(step)) * 37.0)
  })

  expect (across_edge.max() else 0) - (across_edge.min() else 0) > 60
}
