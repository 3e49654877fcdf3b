// Paints one frame from the page's state, back to front.
import browser
import ./paint/backdrop
import ./paint/brush { Brush }
import ./paint/dust
import ./paint/passes
import ./paint/predictions
import ./paint/tools
import ./physics { fly }
import ./survey
import ./theory

// Where the next beacon would go.
live preview = fly(theory.bodies, survey.aim)

pub fn draw(brush: Brush, texture: HTMLCanvasElement, seconds: F64) {
  backdrop.draw_stars(brush, seconds)
  dust.draw(brush, texture, seconds)
  backdrop.draw_rim(brush)
  tools.draw_grid(brush)
  if survey.current.refusal(survey.aim) is none {
    predictions.draw_flight(brush, @preview, "#ffffff80", 1.5, dash: 1.0)
  }

  for comparison in theory.comparisons {
    predictions.draw(brush, comparison, survey.chosen_pass == comparison.pass.number)
  }

  tools.draw_launcher(brush, survey.aim)
  draw_trials(brush)
  draw_evidence(brush)
}

fn draw_trials(brush: Brush) {
  if theory.landing is some(site) { tools.draw_landing(brush, site) }
  for body in theory.bodies {
    if body != theory.chosen_body { tools.draw_trial(brush, body, false) }
  }

  // A mass that has been carried out of the cloud pulls on nothing, and is drawn faintly.
  chosen = theory.chosen_body else return
  brush.faded(
    if theory.bodies.has(chosen) { 1.0 } else { 0.4 },
    () => tools.draw_trial(brush, chosen, true),
  )
}

fn draw_evidence(brush: Brush) {
  // The chosen pass goes last, so that no other covers its number.
  for pass in survey.readings.sorted_by(it => survey.chosen_pass == it.number) {
    passes.draw_marks(brush, pass, survey.chosen_pass == pass.number)
  }

  for voyage in survey.voyages {
    passes.draw_voyage(brush, survey.readings[voyage.number - 1], voyage.days)
  }
}
