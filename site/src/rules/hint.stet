// The simple hint in a gentle pass. It's worked out from the launch and the exit alone.
import ./physics { Exit, Launch, cloud_radius }
import ./reading { bend }
import ./vector { Vector, toward }

// A smaller bend is often two pulls that nearly cancel, and a larger one is no longer simple.
const least_bend = 4.0
const most_bend = 50.0

// `corner` is where the line that a beacon went in on meets the one that it came out on. If a
// single planet turned it, that lies roughly along the bearing `pull` from there.
pub data Hint { corner: Vector, pull: F64 }

pub fn hint_from(launch: Launch, exit: Exit) -> Hint? {
  if not (least_bend <= bend(launch, exit).abs() <= most_bend) { return none }
  (inward, outward) = (toward(launch.heading()), toward(exit.velocity.bearing()))
  along = (exit.at - launch.start()).cross(outward) / inward.cross(outward)
  corner = launch.start() + inward * along
  if corner.length() >= cloud_radius { return none }
  Hint { corner, pull: (outward - inward).bearing() }
}
