// The trial masses as they stand, even in the middle of a drag, and what they predict.
import ./layout { Layout, Site }
import ./physics { Body, Flight, Launch, cloud_radius }
import ./reading { Comparison, Reading }
import ./vector { Vector }

// A carried mass snaps to a site that's this near, so a match shows before it's put down.
const snap_distance = 3.0

// The mass at `from` is being carried, and has got to `at`.
pub data Hold { from: Site, at: Vector }

// Returns where the mass would settle. That's none outside the cloud, where masses are thrown away.
pub fn Hold.landing(self, trials: Layout) -> Site? {
  if @at.length() <= cloud_radius { trials.without(@from).nearest_free_site(@at) } else { none }
}

pub fn Hold.snapped_to(self, trials: Layout) -> Site? {
  site = try @landing(trials)
  if site.point().distance_to(@at) <= snap_distance { site } else { none }
}

pub type Guess { pub readonly bodies: List<Body> }

pub fn Guess.new(trials: Layout, hold: Hold?) -> Guess {
  claim if hold is none { identical(result.bodies, trials.bodies()) }
  claim if hold is some(held) and held.snapped_to(trials) is some(site) {
    identical(result.bodies, trials.with_move(held.from, site).bodies())
  }

  held = hold else return Guess { bodies: trials.bodies() }
  if held.snapped_to(trials) is some(site) {
    return Guess { bodies: trials.with_move(held.from, site).bodies() }
  }

  var bodies = trials.without(held.from).bodies()
  if held.landing(trials) is not none and trials.masses.get(held.from) is some(mass) {
    bodies.push(Body { at: held.at, mass })
  }

  Guess { bodies }
}

pub fn Guess.fly(self, launch: Launch) -> Flight { physics.fly(@bodies, launch) }

pub fn Guess.compare(self, passes: [Reading]) -> List<Comparison> {
  claim identical(result.map(comparison => comparison.pass), passes)

  passes.map(pass => Comparison { pass, predicted: @fly(pass.launch) })
}
