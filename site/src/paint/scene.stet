// Paints one frame from the page's state, back to front.
import browser
import ../rules/handles { Badge }
import ../rules/layout { Layout, Site }
import ../rules/physics { Body }
import ../state/coach
import ../state/display
import ../state/finale
import ../state/survey
import ../state/theory
import ./backdrop
import ./beams
import ./brush { Brush }
import ./dust
import ./gale
import ./grid
import ./passes
import ./predictions
import ./tools
import ./worlds { draw_true_path, draw_world }

live revealed: Layout = survey.current.revealed_planets() else Layout {}
live planets: List<Body> = @revealed.bodies()
live true_flights = survey.current.launches().map(launch => @revealed.fly(launch))

// Once the guess is locked, no mass is singled out.
live highlighted: Body? = if theory.is_locked { none } else { theory.chosen_body }

live named_site: Site? = if theory.is_locked {
  none
} else {
  theory.landing else theory.chosen_site
}

// Where the next beacon would go, as far as the player knows.
live preview = if survey.current.is_revealed {
  @revealed.fly(survey.aim)
} else {
  theory.guess.fly(survey.aim)
}

pub fn draw(brush: Brush, texture: HTMLCanvasElement, seconds: F64) {
  if finale.cleared < 1.0 { dust.draw(brush, texture, seconds, finale.cleared) }
  backdrop.draw_stars(brush, seconds)
  badges = handles.badges(survey.readings, brush.pixel)
  backdrop.draw_rim(brush, badges)
  brush.faded(1.0 - finale.cleared * 3.0, () => draw_predictions(brush, badges))
  if survey.current.refusal(survey.aim) is none | some(:dust_is_gone) {
    predictions.draw_flight(brush, @preview, "#ffffff80", 1.5, dash: 1.0)
  }

  if survey.current.is_revealed { draw_truth(brush, seconds) }
  tools.draw_launcher(brush, survey.aim)
  draw_trials(brush)
  draw_evidence(brush, badges)
}

fn draw_predictions(brush: Brush, badges: [Badge]) {
  beams.draw(brush, coach.beams, survey.chosen_pass)
  var other_text = badges.map(badge => badge.at)
  if @named_site is some(site) { other_text.push(tools.name_point(site, brush.pixel)) }
  grid.draw(brush, other_text)
  for comparison in theory.comparisons {
    if survey.set_aside.has(comparison.pass.number) { continue }
    is_chosen = survey.chosen_pass == comparison.pass.number
    if is_chosen or display.shows_other_paths { predictions.draw(brush, comparison, is_chosen) }
  }
}

fn draw_truth(brush: Brush, seconds: F64) {
  brush.faded(finale.cleared * 2.0 - 0.6, () => {
    for index, flight in @true_flights {
      draw_true_path(brush, flight, survey.chosen_pass == index + 1, seconds)
    }
  })

  for world in @planets {
    brush.faded(exposure(world), () => draw_world(brush, world, seconds))
  }
}

// A world comes into view as the gale passes it.
fn exposure(world: Body) -> F64 {
  (gale.front(finale.cleared) * 0.8 - world.at.length()) / 30.0
}

fn draw_trials(brush: Brush) {
  if theory.landing is some(site) { tools.draw_landing(brush, site) }
  for body in theory.bodies {
    if body == @highlighted { continue }

    // A trial mass that was right turns into its world.
    opacity = if @planets.has(body) { 1.0 - exposure(body) } else { 1.0 }
    brush.faded(opacity, () => tools.draw_trial(brush, body, false))
  }

  if @named_site is some(site) { tools.draw_site_name(brush, site) }

  // A mass that has been carried out of the cloud pulls on nothing, and is drawn faintly.
  chosen = @highlighted else return
  brush.faded(
    if theory.bodies.has(chosen) { 1.0 } else { 0.4 },
    () => tools.draw_trial(brush, chosen, true),
  )
}

fn draw_evidence(brush: Brush, badges: [Badge]) {
  passes.draw_marks(brush, badges, survey.chosen_pass, survey.set_aside)
  for voyage in survey.voyages {
    passes.draw_voyage(brush, survey.readings[voyage.number - 1], voyage.days)
  }
}
