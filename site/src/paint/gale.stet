// The gale that clears the cloud from the middle outward. `cleared` runs from 0 to 1.
import browser
import math { pi }
import random
import ../rules/vector { toward }
import ./brush { Brush }

const mote_count = 600

// Returns how far from the middle the gale has reached.
pub fn front(cleared: F64) -> F64 { 240.0 * cleared }

// This erases whatever has been drawn, so it has to come straight after the dust.
pub fn hollow_out(brush: Brush, cleared: F64) {
  radius = front(cleared)
  hole = brush.pen.create_radial_gradient(0, 0, radius * 0.6, 0, 0, radius)
  hole.add_color_stop(0, "black")
  hole.add_color_stop(1, "transparent")
  brush.faded(1.0, () => {
    brush.pen.global_composite_operation = :destination_out
    brush.pen.fill_style = hole
    brush.pen.fill_rect(-radius, -radius, 2.0 * radius, 2.0 * radius)
  })
}

pub fn draw_motes(brush: Brush, cleared: F64) {
  brush.faded((cleared * pi).sin(), () => {
    // The same seed on each frame gives the same motes.
    var rng = random.new(1)
    for _ in 0..mote_count {
      (bearing, depth, pace) = (rng.float() * 360.0, rng.float().sqrt() * 100.0, rng.float())
      blown = (front(cleared) - depth) * (0.4 + pace)
      if blown <= 0.0 { continue }
      streak = [blown * 0.84, blown].map(it => toward(bearing + it * 0.2) * (depth + it))
      brush.line(streak, if pace > 0.6 { "#ffd9a8bb" } else { "#e08ad077" }, width: 0.6 + pace)
    }
  })
}
