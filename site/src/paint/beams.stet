// The gold beams.
import browser
import math { tau }
import ../rules/beam { Beam }
import ../rules/hint { Hint }
import ../rules/physics { cloud_radius }
import ./brush { Brush }
import ./colors

// A beam spreads this many degrees to each side, and reaches this far unless the rim stops it.
const spread = 17.0
const length = 75.0

pub fn draw(brush: Brush, beams: [Beam], chosen: Int?) {
  brush.faded(1.0, () => {
    brush.pen.begin_path()
    brush.pen.arc(0, 0, cloud_radius, 0, tau)
    brush.pen.clip()

    // Gold is faint on orange dust, so the dust is shaded first, before there's any gold to dim.
    for beam in beams {
      draw_fan(brush, beam.hint, colors.ink, opacity: 0.35, edge: 4.0)
    }

    for beam in beams {
      (opacity, edge) = if chosen == beam.number { (0.6, 2.0) } else { (0.35, 1.2) }
      draw_fan(brush, beam.hint, colors.seen, opacity, edge)
    }
  })

  own = beams.first_where(beam => chosen == beam.number) else return
  for way in [own.hint.way_in, own.hint.way_out] {
    brush.line(way, colors.seen, width: 1.5, dash: 0.5)
  }
}

// `opacity` is that of the inside, and `edge` is the width of the outline. Both fade with distance.
fn draw_fan(brush: Brush, hint: Hint, color: Str, opacity: F64 = 1.0, edge: F64 = 1.0) {
  (pen, from, angle) = (brush.pen, hint.corner, hint.pull - 90.0)
  light = pen.create_radial_gradient(from.x, from.y, 0, from.x, from.y, length)
  light.add_color_stop(0, color)
  light.add_color_stop(0.6, "{color}aa")
  light.add_color_stop(1, "{color}00")
  pen.fill_style = light
  pen.stroke_style = light
  pen.line_width = edge * brush.pixel
  pen.set_line_dash(List<F64>())

  pen.begin_path()
  pen.move_to(from.x, from.y)
  pen.arc(from.x, from.y, length, (angle - spread).to_radians(), (angle + spread).to_radians())
  pen.close_path()
  brush.faded(opacity, () => pen.fill())
  pen.stroke()
}
