import ./vector { turn_between }

const eastward = Launch { bearing: 270, angle: 0, speed: 20 }

fn exit_of(bodies: [Body], launch: Launch) -> Exit {
  :emerged(exit) = fly(bodies, launch).outcome else panic("the beacon was lost")
  exit
}

test "a beacon crosses an empty cloud along a chord, at a steady speed" (launch: Launch) {
  exit = exit_of([], launch)
  chord = 200.0 * F64(launch.angle).to_radians().cos()
  expect exit.days.is_near(chord / F64(launch.speed), 0.001)
  expect exit.velocity.length().is_near(F64(launch.speed), 1e-9)
  expect turn_between(exit.at.bearing(), F64(launch.bearing + 180 + 2 * launch.angle)).abs() < 0.01
}

test "a fast beacon bends toward a planet by as much as Newton says" {
  // A weak pull turns it by 2GM / bv², of which the share L / √(L² + b²) falls inside the cloud.
  expected = (2.0 * 80.0 / (30.0 * 400.0) * 100.0 / F64(100).hypot(30.0)).to_degrees()
  side = each(-1.0, 1.0)
  exit = exit_of([Body { at: Vector { y: 30.0 * side }, mass: 1 }], eastward)
  expect turn_between(90.0, exit.velocity.bearing()).is_near(expected * side, 0.01)
}

test "a beacon comes out with the energy that it went in with" (launch: Launch, mass: Mass) {
  planet = Body { at: Vector { x: 40.0, y: -20.0 }, mass }
  :emerged(exit) = fly([planet], launch).outcome else return
  depth = 80.0 * F64(mass)
  before = F64(launch.speed).powi(2) / 2.0 - depth / planet.at.distance_to(launch.start())
  after = exit.velocity.length().powi(2) / 2.0 - depth / planet.at.distance_to(exit.at)
  expect after.is_near(before, 0.01)
}

test "a beacon that hits a planet ends there, however small the planet is" (mass: Mass) {
  planet = Body { at: Vector {}, mass }
  flight = fly([planet], eastward)
  expect flight.outcome is :lost
  expect flight.path.last() is some(end) and -planet.radius() < end.x < 0.0
}

test "a beacon may come out on day 55, but one that's still inside on day 60 is lost" {
  giants = [-30.0, 0.0, 30.0].map(x => Body { at: Vector { x }, mass: 9 })
  expect exit_of(giants, Launch { bearing: 0, angle: 65, speed: 4 }).days.is_near(55.1, 0.1)
  trapped = fly(giants, Launch { bearing: 0, angle: 70, speed: 4 })
  expect trapped.outcome is :lost
  expect trapped.position_on(60.0) is not none and trapped.position_on(60.1) is none
}
