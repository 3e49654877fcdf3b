// The things that the player moves.
import ../rules/handles { arrow_tip, trial_radius }
import ../rules/layout { Site }
import ../rules/physics { Body, Launch }
import ../rules/vector { Vector }
import ./brush { Brush }
import ./colors

pub fn draw_launcher(brush: Brush, aim: Launch) {
  (start, tip) = (aim.start(), arrow_tip(aim))
  brush.disc(tip, 12.0 * brush.pixel, "#ffffff22")
  brush.ring(tip, 12.0 * brush.pixel, "#ffffff66")
  brush.arrow(start, tip, colors.launcher, width: 2.5)
  brush.glow(start, 26.0 * brush.pixel, colors.launcher)
  brush.disc(start, 10.0 * brush.pixel, colors.ink)
  brush.ring(start, 10.0 * brush.pixel, colors.launcher, width: 2.5)
  brush.disc(start, 4.0 * brush.pixel, colors.launcher)
}

pub fn draw_trial(brush: Brush, body: Body, is_chosen: Bool) {
  radius = trial_radius(body, brush.pixel)
  brush.glow(body.at, 7.0 + 1.3 * F64(body.mass), colors.predicted)
  brush.disc(body.at, radius, if is_chosen { colors.predicted } else { colors.ink })
  brush.ring(body.at, radius, colors.predicted, width: 2.0)
  brush.label(
    "{body.mass}",
    body.at,
    if is_chosen { colors.ink } else { colors.predicted },
    size: 13,
  )
  if is_chosen {
    brush.ring(body.at, radius + 5.0 * brush.pixel, colors.chosen, width: 1.5)
  }
}

pub fn draw_landing(brush: Brush, site: Site) {
  brush.ring(site.point(), 4.5, colors.chosen, dash: 2.0)
}

pub fn name_point(site: Site, pixel: F64) -> Vector {
  site.point() - Vector { y: 4.0 + 17.0 * pixel }
}

pub fn draw_site_name(brush: Brush, site: Site) {
  brush.label(site.name(), name_point(site, brush.pixel), colors.chosen)
}
