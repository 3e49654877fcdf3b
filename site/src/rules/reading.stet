// What the player knows about one beacon.
import ./evidence { Percent }
import ./physics { Exit, Flight, Launch, Outcome, battery_days }
import ./vector { turn_between }

// Beacons are numbered from 1. `seen` is none while the beacon is still awaited.
pub data Reading { number: Int, launch: Launch, seen: Outcome? }

// A real beacon, beside the flight that the trial masses predict for it.
pub data Comparison { pass: Reading, predicted: Flight }

pub fn Comparison.fit(self) -> Percent? { evidence.fit(try @pass.seen, @predicted.outcome) }

// A pass that's still inside is neither a match nor a miss.
pub fn Comparison.is_match(self) -> Bool { @fit() is some(fit) and evidence.is_match(fit) }

pub fn Comparison.is_miss(self) -> Bool { @fit() is some(fit) and not evidence.is_match(fit) }

// Returns whether there's news of some pass, and every pass with news matches. That includes those
// which are set aside, since they're still evidence.
pub fn every_pass_matches(passes: [Comparison]) -> Bool {
  claim result
    == ((any it in passes { it.pass.seen is not none })
      and every it in passes { it.fit() is none or it.fit() == 100 })

  passes.any(it => it.pass.seen is not none) and not passes.any(it => it.is_miss())
}

// A beacon that was sent this many days ago.
pub data Voyage { number: Int, days: F64 = 0.0 }

// A voyage is kept this long after its news, while the beacon flies off.
pub const afterglow_days = 10.0

// A beacon is given up for lost only when its battery must be flat, so the wait is no clue to when
// it crashed.
pub fn day_of_news(outcome: Outcome) -> F64 {
  if outcome is :emerged(exit) { exit.days } else { F64(battery_days) }
}

// Returns how many degrees to its right a beacon was turned.
pub fn bend(launch: Launch, exit: Exit) -> F64 {
  turn_between(launch.heading(), exit.velocity.bearing())
}
