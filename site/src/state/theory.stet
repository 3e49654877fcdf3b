// The player's trial masses, and what they predict.
import extra/undo
import ../rules/game { most_trials }
import ../rules/gauge { Gauge }
import ../rules/guess { Guess, Hold }
import ../rules/layout { Layout, Site, site_at }
import ../rules/physics { Body, Mass }
import ../rules/reading { Comparison }
import ../rules/vector { Vector }
import ./survey

const usual_mass = 5

// What an undo brings back.
data Step { trials: Layout, chosen: Site? }

var last_hold: Hold? = none
var history = undo.History<Step>.new()
var last_chosen: Site? = none

pub live trials: Layout = survey.current.trials
pub live is_locked = survey.current.is_revealed
pub live can_add = not @is_locked and @trials.masses.size < most_trials
pub live can_undo = not @is_locked and @history.can_undo()
pub live can_redo = not @is_locked and @history.can_redo()

// If the chosen mass is removed, the choice falls to another.
live choice: Site? = if @last_chosen is some(site) and @trials.masses.has(site) {
  site
} else {
  @trials.masses.keys().last()
}

pub live chosen: Site? = if @is_locked { none } else { @choice }

// These stay as they were when the guess is locked, so that the beams don't jump as they fade.
pub live others: Layout = if @choice is some(site) { @trials.without(site) } else { @trials }

live step = Step { trials: @trials, chosen: @chosen }

// A carried mass stays in the layout until it's put down. The hold rests while another is chosen.
live hold: Hold? = if @last_hold?.from == @chosen { @last_hold } else { none }

// A hold is known by its site, so one that outlived its mass would take the next to come there.
tested claim if @last_hold is some(held) { @trials.masses.has(held.from) }

// Otherwise the verdict would be on another guess than the one that the gauge was scoring.
tested claim if @is_locked { @last_hold is none }

pub live landing: Site? = if @hold is some(hold) { hold.landing(@trials) } else { none }
pub live chosen_body: Body? = place_chosen()

pub live current = Guess(@trials, @hold)
pub live bodies: List<Body> = @current.bodies
pub live comparisons: List<Comparison> = @current.compare(survey.readings)
pub live gauge = Gauge(@comparisons, survey.set_aside)
pub live matches_every_pass = reading.every_pass_matches(@comparisons)

fn place_chosen() -> Body? {
  site = try @chosen
  at = if @hold is some(hold) {
    hold.snapped_to(@trials)?.point() else hold.at
  } else {
    site.point()
  }

  Body { at, mass: try @trials.masses.get(site) }
}

fn arrange(next: Layout) {
  if @is_locked or next == @trials { return }
  @history.record(@step)
  set_trials(next)
}

fn set_trials(next: Layout) {
  survey.arrange(next)
  if @last_hold is some(held) and not next.masses.has(held.from) { @last_hold = none }
}

pub fn choose(site: Site) { @last_chosen = site }

// Returns where the new mass went, or none if no more can be added.
pub fn add_near(point: Vector) -> Site? {
  if not @can_add { return none }
  site = try @trials.nearest_free_site(point)
  arrange(@trials.with_mass(site, usual_mass))
  @last_chosen = site
  site
}

pub fn set_mass(mass: Mass) {
  if @chosen is some(site) { arrange(@trials.with_mass(site, mass)) }
}

pub fn remove_chosen() {
  if @chosen is some(site) { arrange(@trials.without(site)) }
}

// Returns the point that the mass is held by.
pub fn pick_up(site: Site) -> Vector {
  @last_chosen = site
  @last_hold = Hold { from: site, at: site.point() }
  site.point()
}

pub fn carry_to(point: Vector) {
  if edit @last_hold is some(carried) { carried.at = point }
}

pub fn put_down() {
  if @hold is not none {
    if @landing is some(site) { move_chosen(site) } else { remove_chosen() }
  }

  @last_hold = none
}

pub fn put_back() { @last_hold = none }

// Moves the chosen mass to the next free site in a direction, if there is one.
pub fn nudge(x: Int, y: Int) {
  var site = @chosen else return
  while @trials.masses.has(site) { site = site_at(site.x + x, site.y + y) else return }
  move_chosen(site)
}

fn move_chosen(to: Site) {
  from = @chosen else return
  arrange(@trials.with_move(from, to))
  @last_chosen = to
}

pub fn step_back() {
  var earlier = copy @step
  if @can_undo and @history.undo(edit earlier) { restore(earlier) }
}

pub fn step_forward() {
  var later = copy @step
  if @can_redo and @history.redo(edit later) { restore(later) }
}

fn restore(wanted: Step) {
  set_trials(wanted.trials)
  @last_chosen = wanted.chosen
}

pub fn forget_history() { @history.clear() }
