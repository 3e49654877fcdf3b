// The marks that beacons leave round the rim.
import ../rules/handles { Badge, badge_point }
import ../rules/reading { Reading, afterglow_days, day_of_news }
import ../rules/vector { Vector, toward }
import ./brush { Brush }
import ./colors

// The numbers come after all the lines, so that no line crosses one.
pub fn draw_marks(brush: Brush, badges: [Badge], chosen: Int?, set_aside: Set<Int>) {
  for badge in badges { draw_lines(brush, badge) }
  for badge in badges {
    draw_number(brush, badge, chosen == badge.pass.number, set_aside.has(badge.pass.number))
  }
}

fn draw_lines(brush: Brush, badge: Badge) {
  pass = badge.pass
  (start, inward) = (pass.launch.start(), toward(pass.launch.heading()))
  tail = start - inward * (9.0 * brush.pixel)
  if pass.seen is some(:emerged(exit)) {
    elbow = exit.at + toward(exit.velocity.bearing()) * (16.0 * brush.pixel)
    brush.arrow(tail, start, colors.seen, width: 1.2)
    brush.line([exit.at, elbow, badge.at], colors.seen, width: 2.0)
    brush.disc(exit.at, 4.0 * brush.pixel, colors.seen)
  } else {
    brush.arrow(tail, start, colors.lost, width: 1.2)
    brush.line([tail, badge.at], colors.lost)
  }
}

fn draw_number(brush: Brush, badge: Badge, is_chosen: Bool, is_set_aside: Bool) {
  // A dark border sets the number apart from the lines that pass under it.
  brush.disc(badge.at, 11.0 * brush.pixel, colors.ink)
  if badge.pass.seen is some(:emerged(_)) {
    brush.disc(
      badge.at,
      9.5 * brush.pixel,
      if is_set_aside { colors.set_aside } else { colors.seen },
    )
    brush.label("{badge.pass.number}", badge.at, colors.ink)
  } else {
    color = if is_set_aside { colors.set_aside } else { colors.lost }
    brush.ring(badge.at, 9.0 * brush.pixel, color, width: 1.5, dash: 2.0)
    brush.label("{badge.pass.number}", badge.at, color)
  }

  if is_chosen {
    brush.ring(badge.at, 12.0 * brush.pixel, colors.chosen, width: 1.5)
  }
}

// Shows a beacon sink into the dust, and then either burst out or be given up.
pub fn draw_voyage(brush: Brush, pass: Reading, days: F64) {
  seen = pass.seen else return draw_wait(brush, pass, days)
  since = days - day_of_news(seen)
  brush.faded(1.0 - since / afterglow_days, () => {
    ripple = (6.0 + 5.0 * since) * brush.pixel
    if seen is :emerged(exit) {
      brush.ring(exit.at, ripple, colors.seen, width: 2.0)
      draw_beacon(brush, exit.at + exit.velocity * since, exit.velocity * min(since, 1.0))
    } else {
      brush.ring(pass.launch.start(), ripple, colors.lost, width: 2.0)
    }
  })
}

fn draw_wait(brush: Brush, pass: Reading, days: F64) {
  (start, inward) = (pass.launch.start(), toward(pass.launch.heading()))
  depth = F64(pass.launch.speed) * days
  brush.faded(1.0 - depth / 22.0, () => draw_beacon(brush, start + inward * depth, inward * depth))
  clock = badge_point(pass.launch, :lost, brush.pixel)
  brush.disc(clock, 14.0 * brush.pixel, colors.ink)
  brush.label("{days.floor()} d", clock, colors.seen)
}

fn draw_beacon(brush: Brush, at: Vector, tail: Vector) {
  brush.line([at - tail, at], "{colors.seen}88", width: 2.0)
  brush.glow(at, 22.0 * brush.pixel, colors.seen)
  brush.disc(at, 3.0 * brush.pixel, "white")
}
