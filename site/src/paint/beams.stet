// The gold beams.
import browser
import ../rules/beam { Beam }
import ../rules/hint { Hint }
import ../rules/physics { cloud_radius }
import ../rules/vector { Vector, toward }
import ./brush { Brush }
import ./colors

// A beam spreads this many degrees to each side, and reaches this far unless the rim stops it.
const spread = 17
const length = 75.0

pub fn draw(brush: Brush, beams: [Beam], chosen: Int?) {
  // Gold is faint on orange dust, so the beams are first given dark borders.
  for beam in beams { draw_edges(brush, beam.hint, colors.ink, width: 4.0) }
  for beam in beams {
    is_chosen = chosen == beam.number
    brush.faded(if is_chosen { 0.6 } else { 0.3 }, () => draw_light(brush, beam.hint))
    draw_edges(brush, beam.hint, colors.seen, width: if is_chosen { 2.0 } else { 1.2 })
  }

  own = beams.first_where(beam => chosen == beam.number) else return
  for way in [own.hint.way_in, own.hint.way_out] {
    brush.line(way, colors.seen, width: 1.5, dash: 0.5)
  }
}

// Returns where a beam's light ends, this many degrees to the right of its middle. Clipping the
// canvas to the rim would look the same, but it slows a drag.
fn ray_end(hint: Hint, degrees: Int) -> Vector {
  ray = toward(hint.pull + F64(degrees))
  to_rim = (cloud_radius.powi(2) - hint.corner.cross(ray).powi(2)).sqrt() - hint.corner.dot(ray)
  hint.corner + ray * min(length, to_rim)
}

fn draw_light(brush: Brush, hint: Hint) {
  pen = brush.pen
  pen.begin_path()
  pen.move_to(hint.corner.x, hint.corner.y)
  for degrees in -spread..=spread by 2 {
    end = ray_end(hint, degrees)
    pen.line_to(end.x, end.y)
  }

  pen.fill_style = fading(brush, hint, colors.seen)
  pen.fill()
}

fn draw_edges(brush: Brush, hint: Hint, color: Str, width: F64 = 1.0) {
  pen = brush.pen
  pen.begin_path()
  for point in [ray_end(hint, -spread), hint.corner, ray_end(hint, spread)] {
    pen.line_to(point.x, point.y)
  }

  pen.set_line_dash(List<F64>())
  pen.stroke_style = fading(brush, hint, color)
  pen.line_width = width * brush.pixel
  pen.stroke()
}

// `color` has to be written as #rrggbb.
fn fading(brush: Brush, hint: Hint, color: Str) -> CanvasGradient {
  (from, to) = (hint.corner, hint.corner + toward(hint.pull) * length)
  light = brush.pen.create_linear_gradient(from.x, from.y, to.x, to.y)
  light.add_color_stop(0, color)
  light.add_color_stop(0.6, "{color}aa")
  light.add_color_stop(1, "{color}00")
  light
}
