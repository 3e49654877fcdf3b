// The player's trial masses, and what they predict.
import extra/undo
import ./evidence { overall_fit }
import ./layout { Layout, Site, site_at }
import ./physics { Body, Mass, fly }
import ./reading { Comparison }
import ./survey
import ./vector { Vector }

// That's one more than any cloud has planets.
pub const most_trials = 6
const usual_mass = 5

var history = undo.History<Layout>.new()
var last_chosen: Site? = none

pub live trials: Layout = survey.current.trials
pub live is_locked = survey.current.is_revealed
pub live can_add = not @is_locked and @trials.masses.size < most_trials
pub live can_undo = not @is_locked and @history.can_undo()
pub live can_redo = not @is_locked and @history.can_redo()

// If the chosen mass is removed or undone, the choice falls to another.
pub live chosen: Site? = if @is_locked {
  none
} else if @last_chosen is some(site) and @trials.masses.has(site) {
  site
} else {
  @trials.masses.keys().last()
}

pub live bodies: List<Body> = @trials.bodies()

pub live comparisons: List<Comparison> =
  survey.readings.map(pass => { Comparison { pass, predicted: fly(@bodies, pass.launch) } })

pub live fits = @comparisons.filter_map(comparison => comparison.fit())
pub live fit = overall_fit(@fits)

fn arrange(next: Layout) {
  if @is_locked or next == @trials { return }
  @history.record(@trials)
  survey.arrange(next)
}

pub fn choose(site: Site) { @last_chosen = site }

// Returns where the new mass went, or none if no more can be added.
pub fn add_near(point: Vector) -> Site? {
  if not @can_add { return none }
  site = try @trials.nearest_free_site(point)
  arrange(@trials.with_mass(site, usual_mass))
  @last_chosen = site
  site
}

pub fn set_mass(mass: Mass) {
  if @chosen is some(site) { arrange(@trials.with_mass(site, mass)) }
}

pub fn remove_chosen() {
  if @chosen is some(site) { arrange(@trials.without(site)) }
}

pub fn step_back() {
  var earlier = copy @trials
  if @can_undo and @history.undo(edit earlier) { survey.arrange(earlier) }
}

pub fn step_forward() {
  var later = copy @trials
  if @can_redo and @history.redo(edit later) { survey.arrange(later) }
}
