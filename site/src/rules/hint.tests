import ../helpers { layout_of }
import ./cloud { Cloud, CloudId, CloudNumber }
import ./physics { Angle, Bearing }
import ./vector { turn_between }

test "a fast pass points toward a lone planet" (
  number: CloudNumber,
  bearing: Bearing,
  angle: Angle,
) {
  planets = Cloud(CloudId { level: :spark, number }).planets
  launch = Launch { bearing, angle, speed: each(14, 20) }
  :emerged(exit) = planets.fly(launch).outcome else return
  found = hint_from(launch, exit) else return
  to_planet = planets.bodies()[0].at - found.corner
  expect turn_between(found.pull, to_planet.bearing()).abs() < 45.0
}

test "a straight pass and a wild one give no hint" {
  launch = Launch { bearing: 140, angle: -30, speed: 6 }
  for planets in [layout_of([]), layout_of([(-5, 2, 6)])] {
    expect planets.fly(launch).outcome is :emerged(exit) and hint_from(launch, exit) is none
  }
}

test "pulls that nearly cancel give no hint" {
  launch = Launch { bearing: 80, angle: 11, speed: 18 }
  outcome = layout_of([(3, 2, 3), (-2, 1, 8), (6, -4, 4)]).fly(launch).outcome
  expect outcome is :emerged(exit) and hint_from(launch, exit) is none
}

// The beacon goes east along the cloud's middle, and turns once, at `x`.
fn hint_after_turn(x: F64, degrees: F64) -> Hint? {
  outward = toward(90.0 + degrees)
  exit = Exit { at: Vector { x } + outward * 100.0, velocity: outward * 20.0, days: 10.0 }
  hint_from(Launch { bearing: 270, angle: 0, speed: 20 }, exit)
}

test "a hint needs a bend of 4 to 50 degrees, either way, at a corner inside the cloud" {
  side = each(-1.0, 1.0)
  for (degrees, has_hint) in [(3.9, false), (4.1, true), (49.9, true), (50.1, false)] {
    expect (hint_after_turn(0.0, degrees * side) is not none) == has_hint
  }

  expect hint_after_turn(-99.0, 20.0 * side) is some(found) and found.corner.x.is_near(-99.0, 1e-6)
  expect hint_after_turn(-101.0, 20.0 * side) is none
}
