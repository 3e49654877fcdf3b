// The stars, and the scale round the rim.
import browser
import random
import ../rules/handles { Badge, badge_spacing }
import ../rules/physics { cloud_radius }
import ../rules/vector { Vector, toward }
import ./brush { Brush }

data Star { at: Vector, size: F64, phase: F64 }

const stars: List<Star> = scatter_stars()

fn scatter_stars() -> List<Star> {
  var rng = random.new(7)
  List.filled_by(320, _ => {
    at = Vector { x: rng.float() * 560.0 - 280.0, y: rng.float() * 320.0 - 160.0 }
    Star { at, size: 1.2 + rng.float().powi(5), phase: rng.float() * 100.0 }
  })
}

// The stars go behind whatever has been drawn, so that the gale doesn't erase them with the dust.
pub fn draw_stars(brush: Brush, seconds: F64) {
  pen = brush.pen
  pen.save()
  pen.global_composite_operation = :destination_over
  pen.fill_style = "#d6deff"
  for star in stars {
    pen.global_alpha = 0.5 + 0.25 * (seconds * 0.8 + star.phase).sin()
    pen.fill_rect(star.at.x, star.at.y, star.size * brush.pixel, star.size * brush.pixel)
  }

  pen.restore()
}

// A bearing's label is left out if a beacon's number is in its way.
pub fn draw_rim(brush: Brush, badges: [Badge]) {
  brush.ring(Vector {}, cloud_radius, "#c9c2ff55")
  for bearing in 0..360 by 5 {
    outward = toward(F64(bearing))
    is_labeled = bearing % 30 == 0
    tick = brush.pixel * (if is_labeled { 7.0 } else { 3.0 })
    brush.line([outward * cloud_radius, outward * (cloud_radius + tick)], "#c9c2ff66")
    at = outward * (cloud_radius + 26.0 * brush.pixel)
    if is_labeled and badges.all(badge => badge.at.distance_to(at) > badge_spacing * brush.pixel) {
      brush.label("{bearing}°", at, "#8886b0", size: 10)
    }
  }
}
