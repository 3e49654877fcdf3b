// How a final guess is judged.
import ./cloud { Cloud }
import ./layout { Layout, Site }
import ./physics { Mass }

// `close` has the nearest trial mass, which is at most a step from the planet.
pub type Result = exact | close(site: Site, mass: Mass) | missed

pub data Finding { site: Site, mass: Mass, result: Result }

// `strays` counts the trial masses that found no planet of their own.
pub data Verdict { findings: List<Finding>, strays: Int, stars: Int }

spec fn is_located(planet: Site, trials: Layout) -> Bool {
  any trial, _ in trials.masses {
    (trial.x - planet.x).abs() <= 1 and (trial.y - planet.y).abs() <= 1
  }
}

pub fn judge(planets: Layout, trials: Layout) -> Verdict {
  claim (result.stars == 3) == (trials == planets)
  spec is_all_near = every planet, _ in planets.masses { is_located(planet, trials) }
  claim (result.stars >= 2) == (is_all_near and trials.masses.size == planets.masses.size)
  claim if planets.masses.size > 0 {
    (result.stars >= 1) == any planet, _ in planets.masses { is_located(planet, trials) }
  }

  claim 0 <= result.stars <= 3
  claim every finding in result.findings { planets.masses.get(finding.site) == finding.mass }
  claim result.findings.size == planets.masses.size

  findings =
    planets.masses.map((site, mass) => Finding { site, mass, result: seek(site, mass, trials) })
  located = findings.count(finding => finding.result is not :missed)
  strays = trials.masses.size - located
  is_all_located = located == findings.size and strays == 0
  stars = if trials == planets { 3 } else if is_all_located { 2 } else { min(located, 1) }
  Verdict { findings, strays, stars }
}

fn seek(site: Site, mass: Mass, trials: Layout) -> Result {
  claim (result is :exact) == (trials.masses.get(site) == mass)
  claim (result is :missed) == not is_located(site, trials)
  claim if result is :close(at, guess) { trials.masses.get(at) == guess and at.steps_to(site) <= 1 }

  if trials.masses.get(site) == mass { return :exact }
  nearest = trials.masses.keys().min_by(trial => trial.steps_to(site)) else return :missed
  if nearest.steps_to(site) <= 1 and trials.masses.get(nearest) is some(guess) {
    return :close(nearest, guess)
  }

  :missed
}

// No trial mass is credited with finding two planets, which would hide a stray.
pub proof fn a_trial_locates_one_planet_at_most(cloud: Cloud, trial: Site, one: Site, other: Site) {
  require cloud.planets.masses.has(one) and cloud.planets.masses.has(other)
  claim if trial.steps_to(one) <= 1 and trial.steps_to(other) <= 1 { one == other }
}
