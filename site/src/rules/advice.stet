// What to tell the player next. It goes only by what they can see.
import ./beam { Beam, sharpest }
import ./cloud { Level }
import ./reading { Comparison, bend, every_pass_matches }

// `has_rival` is none if there has been no search, as while a mass is being carried.
pub data Progress {
  level: Level,
  passes: List<Comparison>,
  set_aside: Set<Int>,
  chosen: Int?,
  trial_count: Int,
  has_other_masses: Bool,
  beams: List<Beam>,
  beacons_left: Int,
  has_rival: Bool?,
}

// How far a guess has got. Each of these has passed the checks before it.
type Standing = unmatched | miscounted | rivaled | lucky | unsearched | waiting(beacon: Int) | ready

// Fewer exits than this for each trial mass can match by luck.
const exits_per_mass = 2

pub fn planet_count(level: Level) -> Text {
  if level.fewest < level.most { return "{level.fewest} to {level.most} planets" }
  level.most.with_noun("planet", "planets")
}

// The news so far backs a guess if it meets every condition for being ready, except that beacons
// may still be inside. A pass that's set aside is still evidence, so it counts like any other.
spec fn Progress.is_backed_so_far(self) -> Bool {
  is_match =
    (every it in @passes { it.fit() is none or it.fit() == 100 }) and @chosen_pass()?.fit() == 100
  exits = @passes.count(it => it.pass.seen is some(:emerged(_)))
  is_match
    and @level.fewest <= @trial_count <= @level.most
    and (exits >= 2 * @trial_count or @beacons_left <= 0)
    and @has_rival == false
}

pub fn Progress.is_ready(self) -> Bool {
  claim result == (@is_backed_so_far() and every it in @passes { it.pass.seen is not none })

  @standing() is :ready
}

fn Progress.standing(self) -> Standing {
  is_match = @chosen_pass() is some(chosen) and chosen.is_match() and every_pass_matches(@passes)
  if not is_match { return :unmatched }
  if not (@level.fewest <= @trial_count <= @level.most) { return :miscounted }
  if @has_rival == true { return :rivaled }
  exits = @passes.count(it => it.pass.seen is some(:emerged(_)))
  if exits < exits_per_mass * @trial_count and @beacons_left > 0 { return :lucky }
  if @has_rival is none { return :unsearched }
  inside = @passes.filter(it => it.pass.seen is none)
  if inside.min_by(it => it.pass.number) is some(it) { :waiting(it.pass.number) } else { :ready }
}

fn Progress.chosen_pass(self) -> read Comparison? {
  @passes.first_where(it => it.pass.number == @chosen)
}

pub fn Progress.advice(self) -> Text {
  // It says to blow the dust away just when the guess is ready.
  claim (result == "Every pass matches. Blow the dust away when you're ready.") == @is_ready()
  claim @says_if_set_aside(result)
  claim @names_first_beacon_inside(result)
  claim @says_what_misses(result)

  test_it = if @beacons_left > 0 { " Test it with a slow beacon from another side." } else { "" }
  match @standing() {
    :unmatched => @advice_before_match()
    :miscounted => "Every pass matches so far, but this cloud hides {planet_count(@level)}."
    :rivaled => "Every pass matches, but so would a guess close to yours.{test_it}"
    :lucky => "Every pass matches, but that may be luck.{test_it}"
    :unsearched => "Every pass matches. Put the mass down to check your guess."
    :waiting(beacon) => "Every pass matches so far, but beacon {beacon} is still inside."
    :ready => "Every pass matches. Blow the dust away when you're ready."
  }
}

fn Progress.advice_before_match(self) -> Text {
  // This is here too, to keep the proof of `advice` short.
  claim @says_what_misses(result)

  chosen = @chosen_pass()
    else return "This cloud hides {planet_count(@level)}. Drag the white launcher or its arrow, and send a beacon through."

  is_time_to_guess = @trial_count == 0 and chosen.pass.seen is not none
  @report(chosen) + (if is_time_to_guess { " Press the dust to place a trial mass." } else { "" })
}

fn Progress.report(self, comparison: Comparison) -> Text {
  pass = comparison.pass
  name = "Beacon {pass.number}"
  if @set_aside.has(pass.number) { return "{name} is set aside." }
  seen = pass.seen else return "{name} is somewhere in the dust…"
  if comparison.is_match() { return "{name} matches, but {@what_misses()}" }
  :emerged(exit) = seen else return "{name} never came out. It hit a planet, or was trapped."
  subject = if @has_other_masses {
    "Allowing for your other masses, beacon {pass.number}"
  } else {
    name
  }

  if @beams.first_where(it => it.number == pass.number) is some(own) {
    return "{subject} {bent(own.shape.turn)}, pulled along the gold beam."
  }

  if not @has_other_masses {
    return "{subject} {bent(bend(pass.launch, exit))}, which points to no one place."
  }

  try_it = if sharpest(@beams) is some(best) { " Try beacon {best.number}." } else { "" }
  "{subject} points to no one place.{try_it}"
}

fn Progress.what_misses(self) -> Text {
  misses = @passes.filter(it => it.is_miss())
  if misses.all(it => @set_aside.has(it.pass.number))
      and misses.min_by(it => it.pass.number) is some(first) {
    return "beacon {first.pass.number}, which is set aside, doesn't."
  }

  "some others don't. Choose one to study it."
}

fn bent(turn: F64) -> Text {
  "bent {turn.abs().to_fixed(1)}° to its {if turn < 0.0 { "left" } else { "right" }}"
}

// The rest of this file is what `advice` promises. It's kept apart from the code above, so that one
// slip can't change both.

// If the chosen pass is set aside, the advice says so, unless every pass matches.
spec fn Progress.says_if_set_aside(self, advice: Str) -> Bool {
  if @chosen_pass() is some(chosen) and @set_aside.has(chosen.pass.number) {
    advice.starts_with("Beacon {chosen.pass.number} is set aside.")
      or every it in @passes { it.fit() is none or it.fit() == 100 }
  }
}

// If only the wait for news keeps a guess from being ready, the advice names the lowest-numbered
// beacon that's inside.
spec fn Progress.names_first_beacon_inside(self, advice: Str) -> Bool {
  every first in @passes {
    if @is_backed_so_far() and first.pass.seen is none and every it in @passes {
      it.pass.seen is not none or it.pass.number >= first.pass.number
    } {
      advice == "Every pass matches so far, but beacon {first.pass.number} is still inside."
    }
  }
}

// If the chosen pass is in use and matches, the advice sends the player to study a miss only if one
// is in use. If the misses are all set aside, it names the lowest-numbered one.
spec fn Progress.says_what_misses(self, advice: Str) -> Bool {
  misses = @passes.filter(it => it.fit() is some(fit) and fit < 100)
  if @chosen_pass() is some(chosen)
      and chosen.fit() == 100
      and not @set_aside.has(chosen.pass.number) {
    matches_but = "Beacon {chosen.pass.number} matches, but"
    if any it in misses { not @set_aside.has(it.pass.number) } {
      advice.starts_with("{matches_but} some others don't. Choose one to study it.")
    } else {
      every first in misses {
        if every it in misses { it.pass.number >= first.pass.number } {
          advice.starts_with(
            "{matches_but} beacon {first.pass.number}, which is set aside, doesn't."
          )
        }
      }
    }
  }
}
