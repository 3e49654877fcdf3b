import ./vector { turn_between }

const eastward = Launch { bearing: 270, angle: 0, speed: 20 }

fn exit_of(bodies: [Body], launch: Launch) -> Exit {
  :emerged(exit) = fly(bodies, launch).outcome else panic("the beacon was lost")
  exit
}

test "a beacon crosses an empty cloud along a chord, at a steady speed" (launch: Launch) {
  exit = exit_of([], launch)
  chord = 200.0 * F64(launch.angle).to_radians().cos()
  expect exit.days.is_near(chord / F64(launch.speed), 0.001)
  expect exit.velocity.length().is_near(F64(launch.speed), 1e-9)
  expect turn_between(exit.at.bearing(), F64(launch.bearing + 180 + 2 * launch.angle)).abs() < 0.01
}

test "a fast beacon bends toward a planet by as much as Newton says" {
  // A weak pull turns it by 2GM / bv², of which the share L / √(L² + b²) falls inside the cloud.
  expected = (2.0 * 80.0 / (30.0 * 400.0) * 100.0 / F64(100).hypot(30.0)).to_degrees()
  side = each(-1.0, 1.0)
  exit = exit_of([Body { at: Vector { y: 30.0 * side }, mass: 1 }], eastward)
  expect turn_between(90.0, exit.velocity.bearing()).is_near(expected * side, 0.01)
}

test "a beacon comes out with the energy that it went in with" (launch: Launch, mass: Mass) {
  planet = Body { at: Vector { x: 40.0, y: -20.0 }, mass }
  :emerged(exit) = fly([planet], launch).outcome else return
  depth = 80.0 * F64(mass)
  before = F64(launch.speed).powi(2) / 2.0 - depth / planet.at.distance_to(launch.start())
  after = exit.velocity.length().powi(2) / 2.0 - depth / planet.at.distance_to(exit.at)
  expect after.is_near(before, 0.01)
}

test "a beacon that hits a planet ends there, however small the planet is" (mass: Mass) {
  planet = Body { at: Vector {}, mass }
  flight = fly([planet], eastward)
  expect flight.outcome is :lost
  expect flight.path.last() is some(end) and -planet.radius() < end.x < 0.0
}

// These are for masses 1 to 9.
const radii = [2.0, 2.2, 2.4, 2.6, 2.8, 3.0, 3.2, 3.4, 3.6]

test "a planet's size goes by its mass" {
  mass = each(1..=9)
  expect Body { at: Vector {}, mass }.radius().is_near(radii[mass - 1], 1e-9)
}

// Returns how near a beacon's orbit comes to a lone planet in the middle, by Kepler's laws.
fn closest_approach(launch: Launch, mass: Mass) -> F64 {
  (strength, speed) = (80.0 * F64(mass), F64(launch.speed))
  momentum = 100.0 * speed * F64(launch.angle).to_radians().sin()
  energy = speed.powi(2) / 2.0 - strength / 100.0
  eccentricity = (1.0 + 2.0 * energy * (momentum / strength).powi(2)).sqrt()
  momentum.powi(2) / strength / (1.0 + eccentricity)
}

test "a beacon is lost just when its orbit dips under the planet's surface" {
  mass = each(1..=9)
  for speed in 4..=20 {
    for angle in 0..=12 {
      launch = Launch { bearing: 40, angle, speed }
      clearance = closest_approach(launch, mass) - radii[mass - 1]

      // A graze this slight can fall between two steps.
      if clearance.abs() < 0.05 { continue }
      expect (fly([Body { at: Vector {}, mass }], launch).outcome is :lost) == (clearance < 0.0)
    }
  }
}

test "any of several planets can stop a beacon" {
  var planets = [-50.0, 50.0].map(y => Body { at: Vector { y }, mass: 3 })
  expect fly(planets, eastward).outcome is :emerged(_)
  planets.insert(each(0..=2), Body { at: Vector {}, mass: 1 })
  expect fly(planets, eastward).outcome is :lost
}

test "a beacon may come out on day 55, but one that's still inside on day 60 is lost" {
  giants = [-30.0, 0.0, 30.0].map(x => Body { at: Vector { x }, mass: 9 })
  expect exit_of(giants, Launch { bearing: 0, angle: 65, speed: 4 }).days.is_near(55.1, 0.1)
  trapped = fly(giants, Launch { bearing: 0, angle: 70, speed: 4 })
  expect trapped.outcome is :lost
  expect trapped.position_on(60.0) is not none and trapped.position_on(60.1) is none
}

test "a beacon that's flown back from its exit leaves where it was launched" (
  launch: Launch,
  mass: Mass,
) {
  planet = Body { at: Vector { x: 40.0, y: -20.0 }, mass }
  flight = fly([planet], launch)
  :emerged(exit) = flight.outcome else return

  // The two flights take their steps at different places, so one may hit what the other grazed.
  if flight.path.any(point => point.distance_to(planet.at) < planet.radius() + 0.1) { return }
  :emerged(start) = fly_back([planet], exit).outcome else panic("it didn't get back")
  expect start.at.distance_to(launch.start()) < 0.5 and start.days.is_near(exit.days, 0.1)
  expect turn_between(launch.heading() + 180.0, start.velocity.bearing()).abs() < 0.5
}

test "a flight backward ends on a mass, or after 60 days" {
  planet = Body { at: Vector {}, mass: 5 }
  crash = fly_back([planet], exit_of([], eastward))
  expect crash.outcome is :lost and crash.path.last() is some(end) and 0.0 < end.x < planet.radius()

  giants = [-30.0, 0.0, 30.0].map(x => Body { at: Vector { x }, mass: 9 })
  exit = Exit { at: toward(0.0) * 100.0, velocity: toward(70.0) * 4.0, days: 1.0 }
  trapped = fly_back(giants, exit)
  expect trapped.position_on(60.0) is not none and trapped.position_on(60.1) is none
}
