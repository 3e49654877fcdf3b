import ../helpers { layout_of }
import ./cloud { Cloud, CloudId, CloudNumber }
import ./physics { Angle, Bearing }
import ./vector { turn_between }

test "a fast pass points toward a lone planet" (
  number: CloudNumber,
  bearing: Bearing,
  angle: Angle,
) {
  planets = Cloud(CloudId { level: :spark, number }).planets
  launch = Launch { bearing, angle, speed: each(14, 20) }
  :emerged(exit) = planets.fly(launch).outcome else return
  found = hint_from(launch, exit) else return
  to_planet = planets.bodies()[0].at - found.corner
  expect turn_between(found.pull, to_planet.bearing()).abs() < 45.0
}

test "a straight pass and a wild one give no hint" {
  launch = Launch { bearing: 140, angle: -30, speed: 6 }
  for planets in [layout_of([]), layout_of([(-5, 2, 6)])] {
    expect planets.fly(launch).outcome is :emerged(exit) and hint_from(launch, exit) is none
  }
}

test "pulls that nearly cancel give no hint" {
  launch = Launch { bearing: 80, angle: 11, speed: 18 }
  outcome = layout_of([(3, 2, 3), (-2, 1, 8), (6, -4, 4)]).fly(launch).outcome
  expect outcome is :emerged(exit) and hint_from(launch, exit) is none
}
