// The player's trial masses, and what they predict.
import extra/undo
import ../rules/game { most_trials }
import ../rules/gauge { Gauge }
import ../rules/guess { Guess, Hold }
import ../rules/layout { Layout, Site, site_at }
import ../rules/physics { Body, Mass }
import ../rules/reading { Comparison }
import ../rules/vector { Vector }
import ./survey

const usual_mass = 5

// What an undo brings back.
data Step { trials: Layout, chosen: Site? }

var history = undo.History<Step>.new()

// These record what the player last did, which may no longer apply. To learn how things stand, read
// `chosen_site` and `active_hold`.
var requested_site: Site? = none
var pointer_hold: Hold? = none

pub live trials: Layout = survey.current.trials
pub live is_locked = survey.current.is_revealed
pub live can_add = not @is_locked and @trials.masses.size < most_trials
pub live can_undo = not @is_locked and @history.can_undo()
pub live can_redo = not @is_locked and @history.can_redo()

// If the chosen mass is removed, the choice falls to another. It doesn't change once the guess is
// locked, so the beams don't jump as they fade.
pub live chosen_site: Site? = if @requested_site is some(site) and @trials.masses.has(site) {
  site
} else {
  @trials.masses.keys().last()
}

pub live others: Layout = if @chosen_site is some(site) { @trials.without(site) } else { @trials }

live step = Step { trials: @trials, chosen: @chosen_site }

// A carried mass stays in the layout until it's put down. The hold rests while another is chosen.
live active_hold: Hold? = if @pointer_hold?.from == @chosen_site { @pointer_hold } else { none }

// A hold is known by its site, so one that outlived its mass would take the next to come there.
tested claim if @pointer_hold is some(held) { @trials.masses.has(held.from) }

// Otherwise the verdict would be on another guess than the one that the gauge was scoring.
tested claim if @is_locked { @pointer_hold is none }

pub live landing: Site? = if @active_hold is some(hold) { hold.landing(@trials) } else { none }

// This is the chosen mass where it's shown, which is away from its site while it's carried.
pub live chosen_body: Body? = place_chosen()

pub live guess = Guess(@trials, @active_hold)
pub live bodies: List<Body> = @guess.bodies
pub live comparisons: List<Comparison> = @guess.compare(survey.readings)
pub live gauge = Gauge(@comparisons, survey.set_aside)
pub live matches_every_pass = reading.every_pass_matches(@comparisons)

fn place_chosen() -> Body? {
  site = try @chosen_site
  at = if @active_hold is some(hold) {
    hold.snapped_to(@trials)?.point() else hold.at
  } else {
    site.point()
  }

  Body { at, mass: try @trials.masses.get(site) }
}

fn arrange(next: Layout) {
  if @is_locked or next == @trials { return }
  @history.record(@step)
  set_trials(next)
}

fn set_trials(next: Layout) {
  survey.arrange(next)
  if @pointer_hold is some(held) and not next.masses.has(held.from) { @pointer_hold = none }
}

pub fn choose(site: Site) { @requested_site = site }

// Returns where the new mass went, or none if no more can be added.
pub fn add_near(point: Vector) -> Site? {
  if not @can_add { return none }
  site = try @trials.nearest_free_site(point)
  arrange(@trials.with_mass(site, usual_mass))
  @requested_site = site
  site
}

pub fn set_mass(mass: Mass) {
  if @chosen_site is some(site) { arrange(@trials.with_mass(site, mass)) }
}

pub fn remove_chosen() {
  if @chosen_site is some(site) { arrange(@trials.without(site)) }
}

// Returns the point that the mass is held by.
pub fn pick_up(site: Site) -> Vector {
  @requested_site = site
  @pointer_hold = Hold { from: site, at: site.point() }
  site.point()
}

pub fn carry_to(point: Vector) {
  if edit @pointer_hold is some(carried) { carried.at = point }
}

pub fn put_down() {
  if @active_hold is not none {
    if @landing is some(site) { move_chosen(site) } else { remove_chosen() }
  }

  @pointer_hold = none
}

pub fn put_back() { @pointer_hold = none }

// Moves the chosen mass to the next free site in a direction, if there is one.
pub fn nudge(x: Int, y: Int) {
  if @is_locked { return }
  var site = @chosen_site else return
  while @trials.masses.has(site) { site = site_at(site.x + x, site.y + y) else return }
  move_chosen(site)
}

fn move_chosen(to: Site) {
  from = @chosen_site else return
  arrange(@trials.with_move(from, to))
  @requested_site = to
}

pub fn step_back() {
  var earlier = copy @step
  if @can_undo and @history.undo(edit earlier) { restore(earlier) }
}

pub fn step_forward() {
  var later = copy @step
  if @can_redo and @history.redo(edit later) { restore(later) }
}

fn restore(wanted: Step) {
  set_trials(wanted.trials)
  @requested_site = wanted.chosen
}

pub fn forget_history() { @history.clear() }
