// Whether the evidence can tell a guess from those that are close to it.
import ./evidence { fit, is_match }
import ./layout { Layout, Site, all_sites }
import ./physics { Mass }
import ./reading { Reading }

// A rival differs from a guess in just one mass, and matches every pass that has been heard of.
// That mass may have any weight, on its own site or on a free one a step away.
spec fn is_rival(trials: Layout, passes: [Reading], from: Site, to: Site, mass: Mass) -> Bool {
  is_close = if to == from {
    trials.masses.get(from) != mass
  } else {
    not trials.masses.has(to) and (to.x - from.x).abs() <= 1 and (to.y - from.y).abs() <= 1
  }

  is_close and matches(trials.without(from).with_mass(to, mass), passes)
}

pub fn has_rival(trials: Layout, passes: [Reading]) -> Bool {
  claim result == any from, _ in trials.masses {
    any to in all_sites {
      any mass in 1..=9 { is_rival(trials, passes, from, to, mass) }
    }
  }

  for from, _ in trials.masses {
    others = trials.without(from)
    for to in all_sites {
      if to.steps_to(from) > 1 or others.masses.has(to) { continue }
      for mass in 1..=9 {
        is_new = trials.masses.get(to) != mass
        if is_new and matches(others.with_mass(to, mass), passes) { return true }
      }
    }
  }

  false
}

fn matches(guess: Layout, passes: [Reading]) -> Bool {
  claim result == every pass in passes {
    if pass.seen is some(seen) { fit(seen, guess.fly(pass.launch).outcome) == 100 }
  }

  // A lost beacon rules out little, so the exits are tried first.
  passes.sorted_by(pass => pass.seen is some(:lost)).all(pass => {
    seen = pass.seen else return true
    is_match(fit(seen, guess.fly(pass.launch).outcome))
  })
}
