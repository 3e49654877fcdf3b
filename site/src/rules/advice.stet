// What to tell the player next. It goes only by what they can see.
import ./cloud { Level }
import ./evidence { overall_fit }
import ./hint { hint_from }
import ./reading { Comparison, bend }

pub data Progress {
  level: Level,
  passes: List<Comparison>,
  chosen: Int?,
  trial_count: Int,
  beacons_left: Int,
}

// Fewer exits than this for each trial mass can match by luck.
const exits_per_mass = 2

pub fn planet_count(level: Level) -> Text {
  if level.fewest < level.most { return "{level.fewest} to {level.most} planets" }
  level.most.with_noun("planet", "planets")
}

pub fn Progress.advice(self) -> Text {
  chosen = @passes.first_where(it => it.pass.number == @chosen)
    else return "This cloud hides {planet_count(@level)}. Drag the white launcher or its arrow, and send a beacon through."

  if chosen.fit() == 100 and overall_fit(@passes.filter_map(it => it.fit())) == 100 {
    return @advice_on_match()
  }

  is_time_to_guess = @trial_count == 0 and chosen.pass.seen is not none
  report(chosen) + (if is_time_to_guess { " Press the dust to place a trial mass." } else { "" })
}

fn Progress.advice_on_match(self) -> Text {
  if not (@level.fewest <= @trial_count <= @level.most) {
    return "Every pass matches so far, but this cloud hides {planet_count(@level)}."
  }

  exits = @passes.count(it => it.pass.seen is some(:emerged(_)))
  if exits < exits_per_mass * @trial_count and @beacons_left > 0 {
    return "Every pass matches, but that may be luck. Test it with a slow beacon from another side."
  }

  "Every pass matches. Blow the dust away when you're ready."
}

fn report(comparison: Comparison) -> Text {
  pass = comparison.pass
  name = "Beacon {pass.number}"
  seen = pass.seen else return "{name} is somewhere in the dust…"
  if comparison.fit() == 100 {
    return "{name} matches, but some others don't. Choose one to study it."
  }

  :emerged(exit) = seen else return "{name} never came out. It hit a planet, or was trapped."
  turn = bend(pass.launch, exit)
  bent = "{name} bent {turn.abs().to_fixed(1)}° to its {if turn < 0.0 { "left" } else { "right" }}"
  if hint_from(pass.launch, exit) is not none { return "{bent}, pulled along the gold beam." }
  "{bent}, which points to no one place."
}
