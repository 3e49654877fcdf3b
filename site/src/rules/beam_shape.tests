import ../deep_77 { found_planets }
import ../helpers { layout_of }
import ./cloud { Cloud, CloudId, CloudNumber }
import ./physics { Angle, Bearing, Speed }

test "a fast pass points toward a lone planet" (
  number: CloudNumber,
  bearing: Bearing,
  angle: Angle,
) {
  planets = Cloud(CloudId { level: :spark, number }).planets
  launch = Launch { bearing, angle, speed: each(14, 20) }
  :emerged(exit) = planets.fly(launch).outcome else return
  found = shape_from_straight_legs(launch, exit) else return
  to_planet = planets.bodies()[0].at - found.crossing
  expect turn_between(found.pull, to_planet.bearing()).abs() < 45.0
}

test "a straight pass and a wild one give no beam" {
  launch = Launch { bearing: 140, angle: -30, speed: 6 }
  for planets in [layout_of([]), layout_of([(-5, 2, 6)])] {
    expect planets.fly(launch).outcome is :emerged(exit)
      and shape_from_straight_legs(launch, exit) is none
  }
}

test "pulls that nearly cancel give no beam" {
  launch = Launch { bearing: 80, angle: 11, speed: 18 }
  outcome = layout_of([(3, 2, 3), (-2, 1, 8), (6, -4, 4)]).fly(launch).outcome
  expect outcome is :emerged(exit) and shape_from_straight_legs(launch, exit) is none
}

// The beacon goes east along the cloud's middle, and turns once, at `x`.
fn shape_after_turn(x: F64, degrees: F64) -> BeamShape? {
  outward = toward(90.0 + degrees)
  exit = Exit { at: Vector { x } + outward * 100.0, velocity: outward * 20.0, days: 10.0 }
  shape_from_straight_legs(Launch { bearing: 270, angle: 0, speed: 20 }, exit)
}

test "a beam needs a bend of 4 to 50 degrees, either way, at a crossing inside the cloud" {
  side = each(-1.0, 1.0)
  for (degrees, has_beam) in [(3.9, false), (4.1, true), (49.9, true), (50.1, false)] {
    expect (shape_after_turn(0.0, degrees * side) is not none) == has_beam
  }

  expect shape_after_turn(-99.0, 20.0 * side) is some(found)
    and found.crossing.x.is_near(-99.0, 1e-6)
  expect shape_after_turn(-101.0, 20.0 * side) is none
}

fn exit_in_77(launch: Launch) -> Exit {
  :emerged(exit) = Cloud(CloudId { level: :deep, number: 77 }).planets.fly(launch).outcome
    else panic("the beacon was lost")
  exit
}

fn shape_in_77(
  others: [(Int, Int, Int)],
  bearing: Bearing,
  angle: Angle,
  speed: Speed,
) -> BeamShape? {
  launch = Launch { bearing, angle, speed }
  shape_allowing_for(layout_of(others), launch, exit_in_77(launch))
}

fn covers(shape: BeamShape, point: Vector) -> Bool {
  offset = point - shape.crossing
  offset.length() <= 75.0 and turn_between(shape.pull, offset.bearing()).abs() <= 17.0
}

// The crossings and the turns are from a separate program, which has the same length of step.
test "three passes point at the last planet of deep-77, but only if the rest are allowed for" {
  (bearing, angle, speed, site, x, y, turn, pull) = each(
    (270, 0, 18, "K8", 30.27, -2.77, -3.618, 357.0),
    (0, 10, 18, "J7", 23.73, -7.04, -4.188, 64.0),
    (135, 25, 20, "L7", 37.23, -13.45, -2.658, 245.0),
  )

  k7 = Vector { x: 30.0, y: -10.0 }
  shape = shape_in_77(found_planets, bearing, angle, speed) else panic("it has no beam")
  expect Layout {}.nearest_free_site(shape.crossing)?.name() == site
  expect shape.crossing.distance_to(Vector { x, y }) < 0.01 and shape.turn.is_near(turn, 0.002)
  expect shape.pull.round() == pull and covers(shape, k7)
  expect not (shape_in_77([], bearing, angle, speed) is some(plain) and covers(plain, k7))
}

test "legs that cross at too small a turn, or twice, or never, give no beam" {
  expect shape_in_77(found_planets, 90, 20, 20) is none
  expect shape_in_77(found_planets, 225, -30, 20) is none
  expect shape_in_77(found_planets, 90, -30, 8) is none
  expect shape_in_77([(2, 3, 7), (0, -7, 7), (0, 0, 5)], 270, 0, 18) is none
}

test "a wrong mass among the others counts like a right one" {
  shape = shape_in_77([(2, 3, 7), (0, -7, 7), (0, 0, 5)], 90, 20, 20) else panic("it has no beam")
  expect Layout {}.nearest_free_site(shape.crossing)?.name() == "E4"
  expect shape.turn.is_near(-23.631, 0.002)
}

test "a beam's legs run from the launch to the crossing to the exit" {
  launch = Launch { bearing: 0, angle: 10, speed: 18 }
  shape = shape_in_77(found_planets, 0, 10, 18) else panic("it has no beam")
  expect shape.inward_leg.first() == launch.start() and shape.inward_leg.last() == shape.crossing
  expect shape.outward_leg.first() == shape.crossing
    and shape.outward_leg.last() == exit_in_77(launch).at
  legs = shape.inward_leg + shape.outward_leg
  for index in 1..legs.size { expect legs[index].distance_to(legs[index - 1]) < 1.0 }
  for (x, y) in [(3.93, -50.2), (44.35, 36.91)] {
    expect legs.any(point => point.distance_to(Vector { x, y }) < 0.4)
  }
}

test "legs need a turn of 2 to 50 degrees, either way, and the beam points inside it" {
  side = each(-1.0, 1.0)
  for (degrees, has_beam) in [
    (1.9, false), (2.1, true), (49.9, true), (50.1, false), (175.0, false),
  ] {
    outward = toward(90.0 + degrees * side) * 100.0
    found =
      shape_from_flown_legs([Vector { x: -100.0 }, Vector { x: 100.0 }], [outward * -1.0, outward])
    expect (found is not none) == has_beam
    shape = found else continue
    expect shape.turn.is_near(degrees * side, 1e-9)
    expect turn_between(90.0, shape.pull).is_near((90.0 + degrees / 2.0) * side, 1e-9)
  }
}

test "legs that end on a mass can still cross before it" {
  // The beacon turns about 20° to its right near the middle, and each leg goes on from there into a
  // mass.
  others = layout_of([(6, 0, 1), (-6, -2, 1)])
  launch = Launch { bearing: 270, angle: 1, speed: 20 }
  exit = Exit { at: toward(110.0) * 100.0, velocity: toward(109.0) * 20.0, days: 10.0 }
  expect others.fly(launch).outcome is :lost and others.fly_back(exit).outcome is :lost
  expect shape_allowing_for(others, launch, exit) is some(shape) and 18.0 < shape.turn < 22.0
}

test "with no other masses, the beam is the straight one" (launch: Launch) {
  :emerged(exit) = layout_of([(-5, 2, 6)]).fly(launch).outcome else return
  expect shape_allowing_for(Layout {}, launch, exit) == shape_from_straight_legs(launch, exit)
}

test "the first cloud's first beam starts nearest C8, and covers C10" {
  launch = Launch { bearing: 270, angle: 0, speed: 16 }
  :emerged(exit) = layout_of([(-5, 2, 6)]).fly(launch).outcome else panic("the beacon was lost")
  shape = shape_allowing_for(Layout {}, launch, exit) else panic("it has no beam")
  expect Layout {}.nearest_free_site(shape.crossing)?.name() == "C8"
  expect covers(shape, Vector { x: -50.0, y: 20.0 })
}

test "with only the lightest planet left in Deep dust, 95% of fast passes' beams cover it" {
  var beams = 0, covering = 0
  for number in 1..=40 {
    planets = Cloud(CloudId { level: :deep, number }).planets
    lightest = planets.masses.keys().min_by(site => planets.masses[site]) else panic("no planets")
    for index in 0..24 {
      launch = Launch { bearing: 15 * index, angle: index * 37 % 80 - 40, speed: 14 + index % 7 }
      :emerged(exit) = planets.fly(launch).outcome else continue
      shape = shape_allowing_for(planets.without(lightest), launch, exit) else continue
      beams += 1
      if covers(shape, lightest.point()) { covering += 1 }
    }
  }

  expect beams > 300 and covering * 100 >= beams * 95
}
