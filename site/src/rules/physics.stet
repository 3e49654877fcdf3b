// How a beacon flies. Real beacons, predicted ones and those that are flown backward all go through
// `fly_from`, and there's no other physics. Times are in days and speeds in km/s, so a unit of
// length is a day's travel at 1 km/s.
import json { Json }
import ./vector { Vector, toward }

pub const cloud_radius = 100.0

// A beacon that's still inside after this many days has run out of power, and never comes out.
pub const battery_days = 60
pub const steps_per_day = 30

const step_days = 1.0 / F64(steps_per_day)
const gravity = 80.0

pub type Mass = Int where 1 <= it <= 9
pub type Bearing = Int where 0 <= it <= 359
pub type Angle = Int where -70 <= it <= 70
pub type Speed = Int where 4 <= it <= 20

// Something that pulls on beacons, and stops those that hit it.
pub data Body { at: Vector, mass: Mass }

pub fn Body.radius(self) -> F64 { 1.8 + 0.2 * F64(@mass) }

// `bearing` is where on the rim a beacon starts, and `angle` is how far to the right of the cloud's
// middle it's aimed.
pub data Launch { bearing: Bearing, angle: Angle, speed: Speed }
pub Launch is Json

pub fn Launch.start(self) -> Vector { toward(F64(@bearing)) * cloud_radius }

pub fn Launch.heading(self) -> F64 { F64(@bearing + 180 + @angle) }

pub data Exit { at: Vector, velocity: Vector, days: F64 }

// All that can be seen from outside. A lost beacon doesn't say how, where or when it was lost.
pub type Outcome = emerged(Exit) | lost

// `path` has the beacon's position at the start and after each step.
pub data Flight { path: List<Vector>, outcome: Outcome }

// Returns none once the flight is over.
pub fn Flight.position_on(self, day: F64) -> Vector? {
  @path.get(try (day * F64(steps_per_day)).to_int())
}

data Beacon { at: Vector, velocity: Vector }

pub fn fly(bodies: [Body], launch: Launch) -> Flight {
  velocity = toward(launch.heading()) * F64(launch.speed)
  fly_from(bodies, Beacon { at: launch.start(), velocity })
}

// Gravity is the same with time reversed, so this shows how a beacon could have got to its exit.
pub fn fly_back(bodies: [Body], exit: Exit) -> Flight {
  fly_from(bodies, Beacon { at: exit.at, velocity: exit.velocity * -1.0 })
}

fn fly_from(bodies: [Body], start: Beacon) -> Flight {
  var beacon = start
  var path: List<Vector> = [beacon.at]
  for step in 0..battery_days * steps_per_day {
    next = beacon.after_step(bodies)
    if next.at.length() > cloud_radius {
      exit = cross_rim(beacon, next, step)
      path.push(exit.at)
      return Flight { path, outcome: :emerged(exit) }
    }

    beacon = next
    path.push(next.at)
    if bodies.any(body => body.at.distance_to(next.at) < body.radius()) { break }
  }

  Flight { path, outcome: :lost }
}

// This is a leapfrog step, which keeps a beacon's energy steady through a long, looping flight.
fn Beacon.after_step(self, bodies: [Body]) -> Beacon {
  halfway = @at + @velocity * (step_days / 2.0)
  velocity = @velocity + pull_at(halfway, bodies) * step_days
  Beacon { at: halfway + velocity * (step_days / 2.0), velocity }
}

fn pull_at(point: Vector, bodies: [Body]) -> Vector {
  var pull = Vector {}
  for body in bodies {
    // A step can dip under a surface before the crash is noticed, and the pull mustn't soar there.
    distance = max(point.distance_to(body.at), body.radius())
    pull += (body.at - point) * (gravity * F64(body.mass) / distance.powi(3))
  }

  pull
}

// Finds the moment within a step at which the beacon reached the rim.
fn cross_rim(inside: Beacon, outside: Beacon, step: Int) -> Exit {
  share = (cloud_radius - inside.at.length()) / (outside.at.length() - inside.at.length())
  Exit {
    at: inside.at.blend(outside.at, share),
    velocity: inside.velocity.blend(outside.velocity, share),
    days: (F64(step) + share) * step_days,
  }
}
