// Where a pass's beam lies. It's worked out from the launch, the exit and the player's other masses
// alone. With no other masses a pass's legs are straight, and otherwise they're flown through them.
import ./crossing { crossings }
import ./layout { Layout, Site }
import ./physics { Exit, Launch, Mass, cloud_radius }
import ./reading { bend }
import ./vector { Vector, toward, turn_between }

// Between straight legs, a smaller turn is often two pulls that nearly cancel.
const least_straight_turn = 4.0

// Once the other masses are allowed for, what's left may be the pull of one light planet.
const least_flown_turn = 2.0

// With either kind of leg, a larger turn is no longer simple.
const most_turn = 50.0

// The legs are cut at their `crossing`, and `turn` is how many degrees to its right the beacon
// turns there. If a single planet did that, it lies roughly along the bearing `pull` from the
// crossing.
pub data BeamShape {
  inward_leg: List<Vector>,
  crossing: Vector,
  outward_leg: List<Vector>,
  turn: F64,
  pull: F64,
}

// Returns none if the pass has no beam.
pub fn shape_allowing_for(others: Layout, launch: Launch, exit: Exit) -> BeamShape? {
  claim if others.masses.is_empty() { identical(result, shape_from_straight_legs(launch, exit)) }
  claim if not others.masses.is_empty() and result is some(shape) {
    crossings(others.fly(launch).path, others.fly_back(exit).path.reversed()).size == 1
      and 2.0 <= shape.turn.abs() <= 50.0
  }

  if others.masses.is_empty() { return shape_from_straight_legs(launch, exit) }
  shape_from_flown_legs(others.fly(launch).path, others.fly_back(exit).path.reversed())
}

pub fn shape_from_straight_legs(launch: Launch, exit: Exit) -> BeamShape? {
  turn = bend(launch, exit)
  if not (least_straight_turn <= turn.abs() <= most_turn) { return none }
  (inward, outward) = (toward(launch.heading()), toward(exit.velocity.bearing()))
  along = (exit.at - launch.start()).cross(outward) / inward.cross(outward)
  crossing = launch.start() + inward * along
  if crossing.length() >= cloud_radius { return none }
  BeamShape {
    inward_leg: [launch.start(), crossing],
    crossing,
    outward_leg: [crossing, exit.at],
    turn,
    pull: (outward - inward).bearing(),
  }
}

// Both legs run the way that the beacon went, and end at the rim, so any crossing is in the cloud.
fn shape_from_flown_legs(inward: [Vector], outward: [Vector]) -> BeamShape? {
  [(leaving, joining)] = crossings(inward, outward) else return none
  (before, after) = (leaving.heading_on(inward), joining.heading_on(outward))
  turn = turn_between(before, after)
  if not (least_flown_turn <= turn.abs() <= most_turn) { return none }
  crossing = leaving.point_on(inward)
  BeamShape {
    inward_leg: inward[..leaving.step + 1] + [crossing],
    crossing,
    outward_leg: [crossing] + outward[joining.step + 1..],
    turn,
    pull: (toward(after) - toward(before)).bearing(),
  }
}

// Wherever the chosen mass is put, and whatever it's made to weigh, a pass keeps the same beam.
pub proof fn the_chosen_mass_moves_no_beam(
  trials: Layout,
  from: Site,
  to: Site,
  mass: Mass,
  launch: Launch,
  exit: Exit,
) {
  require trials.masses.has(from) and (to == from or not trials.masses.has(to))

  spec before = trials.without(from)
  spec after = trials.with_move(from, to).with_mass(to, mass).without(to)
  claim if shape_allowing_for(before, launch, exit) returns shape {
    if shape_allowing_for(after, launch, exit) returns later { identical(later, shape) }
  }

  layout.equal_layouts_have_the_same_bodies(before, after, layout.all_sites)
}
