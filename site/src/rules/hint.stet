// Where a pass says that a missing mass is. It's worked out from the launch, the exit and the
// player's other masses alone.
import ./crossing { crossings }
import ./layout { Layout, Site }
import ./physics { Exit, Launch, Mass, cloud_radius }
import ./reading { bend }
import ./vector { Vector, toward, turn_between }

// A smaller bend is often two pulls that nearly cancel, and a larger one is no longer simple.
const least_bend = 4.0
const most_bend = 50.0

// Once the other masses are allowed for, what's left may be the pull of one light planet.
const least_turn = 2.0

// `corner` is where the way that a beacon went in meets the way that it came out, and `turn` is how
// many degrees to its right it turns there. If a single planet did that, it lies roughly along the
// bearing `pull` from the corner.
pub data Hint { way_in: List<Vector>, corner: Vector, way_out: List<Vector>, turn: F64, pull: F64 }

// With no other masses, both ways are straight.
pub fn hint_from(launch: Launch, exit: Exit) -> Hint? {
  turn = bend(launch, exit)
  if not (least_bend <= turn.abs() <= most_bend) { return none }
  (inward, outward) = (toward(launch.heading()), toward(exit.velocity.bearing()))
  along = (exit.at - launch.start()).cross(outward) / inward.cross(outward)
  corner = launch.start() + inward * along
  if corner.length() >= cloud_radius { return none }
  Hint {
    way_in: [launch.start(), corner],
    corner,
    way_out: [corner, exit.at],
    turn,
    pull: (outward - inward).bearing(),
  }
}

pub fn hint_allowing_for(others: Layout, launch: Launch, exit: Exit) -> Hint? {
  claim if others.masses.is_empty() { identical(result, hint_from(launch, exit)) }
  claim if not others.masses.is_empty() and result is some(hint) {
    crossings(others.fly(launch).path, others.fly_back(exit).path.reversed()).size == 1
      and 2.0 <= hint.turn.abs() <= 50.0
  }

  if others.masses.is_empty() { return hint_from(launch, exit) }
  hint_between(others.fly(launch).path, others.fly_back(exit).path.reversed())
}

// Both legs run the way that the beacon went, and end at the rim, so any crossing is in the cloud.
fn hint_between(inward: [Vector], outward: [Vector]) -> Hint? {
  [(leaving, joining)] = crossings(inward, outward) else return none
  (before, after) = (leaving.heading_on(inward), joining.heading_on(outward))
  turn = turn_between(before, after)
  if not (least_turn <= turn.abs() <= most_bend) { return none }
  corner = leaving.point_on(inward)
  Hint {
    way_in: inward[..leaving.step + 1] + [corner],
    corner,
    way_out: [corner] + outward[joining.step + 1..],
    turn,
    pull: (toward(after) - toward(before)).bearing(),
  }
}

// Wherever the chosen mass is put, and whatever it's made to weigh, a pass keeps the same hint.
pub proof fn the_chosen_mass_moves_no_hint(
  trials: Layout,
  from: Site,
  to: Site,
  mass: Mass,
  launch: Launch,
  exit: Exit,
) {
  require trials.masses.has(from) and (to == from or not trials.masses.has(to))

  spec before = trials.without(from)
  spec after = trials.with_move(from, to).with_mass(to, mass).without(to)
  claim if hint_allowing_for(before, launch, exit) returns hint {
    if hint_allowing_for(after, launch, exit) returns later { identical(later, hint) }
  }

  layout.equal_layouts_have_the_same_bodies(before, after, layout.all_sites)
}
