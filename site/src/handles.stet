// Where the things that can be pressed are, for both painting and the pointer. `pixel` is the
// length of one pixel, in the cloud's units.
import ./physics { Body, Launch, Outcome, cloud_radius }
import ./vector { Vector, toward }

// The launcher's arrow is this long, and longer by so much for each km/s.
const arrow_stub = 8.0
const arrow_per_speed = 1.2

pub fn arrow_tip(aim: Launch) -> Vector {
  aim.start() + toward(aim.heading()) * (arrow_stub + arrow_per_speed * F64(aim.speed))
}

// A beacon's number is shown beyond its exit, or behind its start if it was lost.
pub fn badge_point(launch: Launch, seen: Outcome, pixel: F64) -> Vector {
  match seen {
    :emerged(exit) => exit.at + toward(exit.velocity.bearing()) * (30.0 * pixel)
    :lost => toward(F64(launch.bearing)) * (cloud_radius + 27.0 * pixel)
  }
}

// A trial mass is its true size, unless that's too small to hold its number.
pub fn trial_radius(body: Body, pixel: F64) -> F64 { max(body.radius(), 9.0 * pixel) }
