// The paths that the trial masses predict, and how far each is from the evidence.
import ../rules/physics { Exit, Flight, cloud_radius }
import ../rules/reading { Comparison }
import ../rules/vector { Vector, toward, turn_between }
import ./brush { Brush }
import ./colors

pub fn draw(brush: Brush, comparison: Comparison, is_chosen: Bool) {
  flight = comparison.predicted
  width = if is_chosen { 2.2 } else { 1.3 }
  brush.faded(if is_chosen { 1.0 } else { 0.75 }, () => {
    if comparison.is_match() {
      brush.line(flight.path, "{colors.matched}22", width: width + 6.0)
      draw_flight(brush, flight, colors.matched, width)
    } else {
      draw_flight(brush, flight, colors.predicted, width, dash: 4.0)
      if comparison.pass.seen is some(:emerged(seen)) { draw_miss(brush, flight, seen, is_chosen) }
    }
  })
}

// A path ends in a ring if it comes out, and in a cross if it doesn't.
pub fn draw_flight(brush: Brush, flight: Flight, color: Str, width: F64, dash: F64 = 0.0) {
  brush.line(flight.path, color, width, dash)
  end = flight.path.last() else return
  if flight.outcome is :emerged(_) { return brush.ring(end, 7.0 * brush.pixel, color, width) }
  for bearing in [45.0, 135.0] {
    arm = toward(bearing) * (6.0 * brush.pixel)
    brush.line([end - arm, end + arm], color, width)
  }
}

fn draw_miss(brush: Brush, flight: Flight, seen: Exit, is_chosen: Bool) {
  if flight.outcome is :emerged(exit) {
    brush.line(
      rim_between(exit.at, seen.at),
      colors.missed,
      width: if is_chosen { 3.5 } else { 2.0 },
    )
  }

  // A prediction that runs late has only got this far when the real beacon comes out.
  if is_chosen and flight.position_on(seen.days) is some(point) {
    brush.glow(point, 14.0 * brush.pixel, colors.predicted)
    brush.disc(point, 3.5 * brush.pixel, colors.predicted)
  }
}

fn rim_between(from: Vector, to: Vector) -> List<Vector> {
  turn = turn_between(from.bearing(), to.bearing())
  List.filled_by(41, step => toward(from.bearing() + turn * F64(step) / 40.0) * cloud_radius)
}
