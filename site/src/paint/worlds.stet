// What's left when the dust has gone.
import browser
import math { pi }
import ../rules/physics { Body, Flight, steps_per_day }
import ../rules/vector { Vector }
import ./brush { Brush }
import ./colors
import ./predictions { draw_flight }

// Light worlds are molten rock, middling ones are icy, and heavy ones are gas giants.
table surface(mass: Int) -> (Str, Str) {
  1..=2 => ("#ffb08a", "#b8372b")
  3..=4 => ("#b9f5e4", "#1f8a8f")
  5..=6 => ("#c3d4ff", "#4a55d0")
  7     => ("#f6cdf5", "#9c48b0")
  else  => ("#ffe9c0", "#c7762e")
}

const lightest_ringed = 5

// Worlds are drawn larger than life, so that there's something to see.
const magnification = 1.8

pub fn draw_world(brush: Brush, world: Body, seconds: F64) {
  (light, dark) = surface(world.mass)
  radius = world.radius() * magnification
  brush.glow(world.at, radius * 3.6, dark)
  brush.faded(1.0, () => {
    brush.pen.translate(world.at.x, world.at.y)
    brush.pen.scale(radius, radius)
    brush.pen.rotate(0.5 * (world.at.x + 3.0 * world.at.y).cos())
    if world.mass >= lightest_ringed { draw_half_rings(brush, light, pi) }
    draw_globe(brush, light, dark, seconds)
    if world.mass >= lightest_ringed { draw_half_rings(brush, light, 0.0) }
  })

  below = world.at + Vector { y: radius + 15.0 * brush.pixel }
  half_label = Vector { x: 20.0 * brush.pixel }
  brush.line([below - half_label, below + half_label], "{colors.ink}dd", width: 18.0)
  brush.label("mass {world.mass}", below, light)
}

fn draw_globe(brush: Brush, light: Str, dark: Str, seconds: F64) {
  brush.faded(1.0, () => {
    pen = brush.pen
    brush.disc(Vector {}, 1.0, light)
    pen.clip()
    pen.fill_style = "{dark}99"
    for band in 0..5 {
      thickness = 0.16 + 0.08 * (F64(band) * 2.3 + seconds * 0.6).sin()
      pen.fill_rect(-1, F64(band) * 0.4 - 0.9, 2, thickness)
    }

    night = pen.create_radial_gradient(-0.4, -0.4, 0.3, -0.3, -0.3, 1.5)
    night.add_color_stop(0, "{colors.ink}00")
    night.add_color_stop(1, "{colors.ink}f0")
    pen.fill_style = night
    pen.fill_rect(-1, -1, 2, 2)
  })
}

fn draw_half_rings(brush: Brush, color: Str, from: F64) {
  pen = brush.pen
  pen.set_line_dash(List<F64>())
  pen.line_cap = :butt
  pen.stroke_style = "{color}aa"
  for (radius, width) in [(1.55, 0.16), (1.9, 0.07)] {
    pen.begin_path()
    pen.ellipse(0, 0, radius, radius * 0.3, 0, from, from + pi)
    pen.line_width = width
    pen.stroke()
  }
}

// Draws the path that a beacon really took, with a spark that flies it over and over.
pub fn draw_true_path(brush: Brush, flight: Flight, is_chosen: Bool, seconds: F64) {
  brush.faded(if is_chosen { 1.0 } else { 0.6 }, () => {
    draw_flight(brush, flight, colors.seen, if is_chosen { 2.2 } else { 1.4 })
  })

  lap_days = F64(flight.path.size) / F64(steps_per_day) + 3.0
  spark = flight.position_on((seconds * 5.0).floor_mod(lap_days)) else return
  brush.glow(spark, 14.0 * brush.pixel, colors.seen)
  brush.disc(spark, 2.2 * brush.pixel, "white")
}
