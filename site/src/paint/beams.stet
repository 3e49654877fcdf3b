// The gold beams.
import browser
import ../rules/beam { Beam }
import ../rules/beam_shape { BeamShape }
import ../rules/physics { cloud_radius }
import ../rules/vector { Vector, toward }
import ./brush { Brush }
import ./colors

// A beam spreads this many degrees to each side, and reaches this far unless the rim stops it.
const spread = 17
const length = 75.0

pub fn draw(brush: Brush, beams: [Beam], chosen: Int?) {
  // Gold is faint on orange dust, so the beams are first given dark borders.
  for beam in beams { draw_edges(brush, beam.shape, colors.ink, width: 4.0) }
  for beam in beams {
    is_chosen = chosen == beam.number
    brush.faded(if is_chosen { 0.6 } else { 0.3 }, () => draw_light(brush, beam.shape))
    draw_edges(brush, beam.shape, colors.seen, width: if is_chosen { 2.0 } else { 1.2 })
  }

  own = beams.first_where(beam => chosen == beam.number) else return
  for leg in [own.shape.inward_leg, own.shape.outward_leg] {
    brush.line(leg, colors.seen, width: 1.5, dash: 0.5)
  }
}

// Returns where a beam's light ends, this many degrees to the right of its middle. Clipping the
// canvas to the rim would look the same, but it slows a drag.
fn ray_end(shape: BeamShape, degrees: Int) -> Vector {
  ray = toward(shape.pull + F64(degrees))
  to_rim =
    (cloud_radius.powi(2) - shape.crossing.cross(ray).powi(2)).sqrt() - shape.crossing.dot(ray)
  shape.crossing + ray * min(length, to_rim)
}

fn draw_light(brush: Brush, shape: BeamShape) {
  pen = brush.pen
  pen.begin_path()
  pen.move_to(shape.crossing.x, shape.crossing.y)
  for degrees in -spread..=spread by 2 {
    end = ray_end(shape, degrees)
    pen.line_to(end.x, end.y)
  }

  pen.fill_style = fading(brush, shape, colors.seen)
  pen.fill()
}

fn draw_edges(brush: Brush, shape: BeamShape, color: Str, width: F64 = 1.0) {
  pen = brush.pen
  pen.begin_path()
  for point in [ray_end(shape, -spread), shape.crossing, ray_end(shape, spread)] {
    pen.line_to(point.x, point.y)
  }

  pen.set_line_dash(List<F64>())
  pen.stroke_style = fading(brush, shape, color)
  pen.line_width = width * brush.pixel
  pen.stroke()
}

// `color` has to be written as #rrggbb.
fn fading(brush: Brush, shape: BeamShape, color: Str) -> CanvasGradient {
  (from, to) = (shape.crossing, shape.crossing + toward(shape.pull) * length)
  light = brush.pen.create_linear_gradient(from.x, from.y, to.x, to.y)
  light.add_color_stop(0, color)
  light.add_color_stop(0.6, "{color}aa")
  light.add_color_stop(1, "{color}00")
  light
}
