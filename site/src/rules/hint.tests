import ../deep_77 { found_planets }
import ../helpers { layout_of }
import ./cloud { Cloud, CloudId, CloudNumber }
import ./physics { Angle, Bearing, Speed }

test "a fast pass points toward a lone planet" (
  number: CloudNumber,
  bearing: Bearing,
  angle: Angle,
) {
  planets = Cloud(CloudId { level: :spark, number }).planets
  launch = Launch { bearing, angle, speed: each(14, 20) }
  :emerged(exit) = planets.fly(launch).outcome else return
  found = hint_from(launch, exit) else return
  to_planet = planets.bodies()[0].at - found.corner
  expect turn_between(found.pull, to_planet.bearing()).abs() < 45.0
}

test "a straight pass and a wild one give no hint" {
  launch = Launch { bearing: 140, angle: -30, speed: 6 }
  for planets in [layout_of([]), layout_of([(-5, 2, 6)])] {
    expect planets.fly(launch).outcome is :emerged(exit) and hint_from(launch, exit) is none
  }
}

test "pulls that nearly cancel give no hint" {
  launch = Launch { bearing: 80, angle: 11, speed: 18 }
  outcome = layout_of([(3, 2, 3), (-2, 1, 8), (6, -4, 4)]).fly(launch).outcome
  expect outcome is :emerged(exit) and hint_from(launch, exit) is none
}

// The beacon goes east along the cloud's middle, and turns once, at `x`.
fn hint_after_turn(x: F64, degrees: F64) -> Hint? {
  outward = toward(90.0 + degrees)
  exit = Exit { at: Vector { x } + outward * 100.0, velocity: outward * 20.0, days: 10.0 }
  hint_from(Launch { bearing: 270, angle: 0, speed: 20 }, exit)
}

test "a hint needs a bend of 4 to 50 degrees, either way, at a corner inside the cloud" {
  side = each(-1.0, 1.0)
  for (degrees, has_hint) in [(3.9, false), (4.1, true), (49.9, true), (50.1, false)] {
    expect (hint_after_turn(0.0, degrees * side) is not none) == has_hint
  }

  expect hint_after_turn(-99.0, 20.0 * side) is some(found) and found.corner.x.is_near(-99.0, 1e-6)
  expect hint_after_turn(-101.0, 20.0 * side) is none
}

fn exit_in_77(launch: Launch) -> Exit {
  :emerged(exit) = Cloud(CloudId { level: :deep, number: 77 }).planets.fly(launch).outcome
    else panic("the beacon was lost")
  exit
}

fn hint_in_77(others: [(Int, Int, Int)], bearing: Bearing, angle: Angle, speed: Speed) -> Hint? {
  launch = Launch { bearing, angle, speed }
  hint_allowing_for(layout_of(others), launch, exit_in_77(launch))
}

fn covers(hint: Hint, point: Vector) -> Bool {
  offset = point - hint.corner
  offset.length() <= 75.0 and turn_between(hint.pull, offset.bearing()).abs() <= 17.0
}

// The corners and the turns are from a separate program, which has the same length of step.
test "three passes point at the last planet of deep-77, but only if the rest are allowed for" {
  (bearing, angle, speed, site, x, y, turn, pull) = each(
    (270, 0, 18, "K8", 30.27, -2.77, -3.618, 357.0),
    (0, 10, 18, "J7", 23.73, -7.04, -4.188, 64.0),
    (135, 25, 20, "L7", 37.23, -13.45, -2.658, 245.0),
  )

  k7 = Vector { x: 30.0, y: -10.0 }
  hint = hint_in_77(found_planets, bearing, angle, speed) else panic("it has no beam")
  expect Layout {}.nearest_free_site(hint.corner)?.name() == site
  expect hint.corner.distance_to(Vector { x, y }) < 0.01 and hint.turn.is_near(turn, 0.002)
  expect hint.pull.round() == pull and covers(hint, k7)
  expect not (hint_in_77([], bearing, angle, speed) is some(plain) and covers(plain, k7))
}

test "legs that cross at too small a turn, or twice, or never, give no hint" {
  expect hint_in_77(found_planets, 90, 20, 20) is none
  expect hint_in_77(found_planets, 225, -30, 20) is none
  expect hint_in_77(found_planets, 90, -30, 8) is none
  expect hint_in_77([(2, 3, 7), (0, -7, 7), (0, 0, 5)], 270, 0, 18) is none
}

test "a wrong mass among the others counts like a right one" {
  hint = hint_in_77([(2, 3, 7), (0, -7, 7), (0, 0, 5)], 90, 20, 20) else panic("it has no beam")
  expect Layout {}.nearest_free_site(hint.corner)?.name() == "E4"
  expect hint.turn.is_near(-23.631, 0.002)
}

test "a hint's ways follow the legs, from the launch to the corner to the exit" {
  launch = Launch { bearing: 0, angle: 10, speed: 18 }
  hint = hint_in_77(found_planets, 0, 10, 18) else panic("it has no beam")
  expect hint.way_in.first() == launch.start() and hint.way_in.last() == hint.corner
  expect hint.way_out.first() == hint.corner and hint.way_out.last() == exit_in_77(launch).at
  way = hint.way_in + hint.way_out
  for index in 1..way.size { expect way[index].distance_to(way[index - 1]) < 1.0 }
  for (x, y) in [(3.93, -50.2), (44.35, 36.91)] {
    expect way.any(point => point.distance_to(Vector { x, y }) < 0.4)
  }
}

test "legs need a turn of 2 to 50 degrees, either way, and the hint points inside it" {
  side = each(-1.0, 1.0)
  for (degrees, has_hint) in [
    (1.9, false), (2.1, true), (49.9, true), (50.1, false), (175.0, false),
  ] {
    outward = toward(90.0 + degrees * side) * 100.0
    found = hint_between([Vector { x: -100.0 }, Vector { x: 100.0 }], [outward * -1.0, outward])
    expect (found is not none) == has_hint
    hint = found else continue
    expect hint.turn.is_near(degrees * side, 1e-9)
    expect turn_between(90.0, hint.pull).is_near((90.0 + degrees / 2.0) * side, 1e-9)
  }
}

test "legs that end on a mass can still cross before it" {
  // The beacon turns about 20° to its right near the middle, and each leg goes on from there into a
  // mass.
  others = layout_of([(6, 0, 1), (-6, -2, 1)])
  launch = Launch { bearing: 270, angle: 1, speed: 20 }
  exit = Exit { at: toward(110.0) * 100.0, velocity: toward(109.0) * 20.0, days: 10.0 }
  expect others.fly(launch).outcome is :lost and others.fly_back(exit).outcome is :lost
  expect hint_allowing_for(others, launch, exit) is some(hint) and 18.0 < hint.turn < 22.0
}

test "with no other masses, the hint is the straight one" (launch: Launch) {
  :emerged(exit) = layout_of([(-5, 2, 6)]).fly(launch).outcome else return
  expect hint_allowing_for(Layout {}, launch, exit) == hint_from(launch, exit)
}

test "the first cloud's first beam starts nearest C8, and covers C10" {
  launch = Launch { bearing: 270, angle: 0, speed: 16 }
  :emerged(exit) = layout_of([(-5, 2, 6)]).fly(launch).outcome else panic("the beacon was lost")
  hint = hint_allowing_for(Layout {}, launch, exit) else panic("it has no beam")
  expect Layout {}.nearest_free_site(hint.corner)?.name() == "C8"
  expect covers(hint, Vector { x: -50.0, y: 20.0 })
}

test "with only the lightest planet left in Deep dust, 95% of fast passes' beams cover it" {
  var beams = 0, covering = 0
  for number in 1..=40 {
    planets = Cloud(CloudId { level: :deep, number }).planets
    lightest = planets.masses.keys().min_by(site => planets.masses[site]) else panic("no planets")
    for index in 0..24 {
      launch = Launch { bearing: 15 * index, angle: index * 37 % 80 - 40, speed: 14 + index % 7 }
      :emerged(exit) = planets.fly(launch).outcome else continue
      hint = hint_allowing_for(planets.without(lightest), launch, exit) else continue
      beams += 1
      if covers(hint, lightest.point()) { covering += 1 }
    }
  }

  expect beams > 300 and covering * 100 >= beams * 95
}
