// How the player is getting on, going only by what they've done and seen.
import ../rules/advice { Progress }
import ../rules/beam { Beam }
import ../rules/rival
import ./survey
import ./theory

// The search is too slow to follow a drag, so it's about the masses where they were last put down.
live has_rival = rival.has_rival(theory.trials, survey.readings)
live is_worth_searching = theory.matches_every_pass and theory.bodies == theory.trials.bodies()

// A drag changes neither the other masses nor the readings, so it flies no legs.
live possible_beams: List<Beam> = beam.possible_beams(theory.others, survey.readings)
live matched: List<Int> = beam.matched_numbers(theory.comparisons)
pub live beams: List<Beam> = beam.shown(@possible_beams, @matched, survey.set_aside)

pub live progress = Progress {
  level: survey.current.id().level,
  passes: theory.comparisons,
  set_aside: survey.set_aside,
  chosen: survey.chosen_pass,
  trial_count: theory.bodies.size,
  has_other_masses: not theory.others.masses.is_empty(),
  beams: @beams,
  beacons_left: survey.current.beacons_left(),
  has_rival: if @is_worth_searching { @has_rival } else { none },
}
