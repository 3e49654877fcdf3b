// How a final guess is judged.
import ./layout { Layout, Site }
import ./physics { Mass }

// `close` has the nearest trial mass, which is at most a step from the planet.
pub type Result = exact | close(site: Site, mass: Mass) | missed

pub data Finding { site: Site, mass: Mass, result: Result }

// `strays` counts the trial masses that found no planet of their own.
pub data Verdict { findings: List<Finding>, strays: Int, stars: Int }

pub fn judge(planets: Layout, trials: Layout) -> Verdict {
  claim (result.stars == 3) == (trials == planets)
  claim result.findings.size == planets.masses.size

  findings =
    planets.masses.map((site, mass) => Finding { site, mass, result: seek(site, mass, trials) })
  located = findings.count(finding => finding.result is not :missed)
  strays = trials.masses.size - located
  is_all_located = located == findings.size and strays == 0
  stars = if trials == planets { 3 } else if is_all_located { 2 } else { min(located, 1) }
  Verdict { findings, strays, stars }
}

fn seek(site: Site, mass: Mass, trials: Layout) -> Result {
  claim (result is :exact) == (trials.masses.get(site) == mass)
  claim if result is :close(at, guess) { trials.masses.get(at) == guess and at.steps_to(site) <= 1 }

  if trials.masses.get(site) == mass { return :exact }
  nearest = trials.masses.keys().min_by(trial => trial.steps_to(site)) else return :missed
  if nearest.steps_to(site) <= 1 and trials.masses.get(nearest) is some(guess) {
    return :close(nearest, guess)
  }

  :missed
}
