// The marks that beacons leave round the rim.
import ../hint { hint_from }
import ../handles { badge_point }
import ../reading { Reading, afterglow_days, day_of_news }
import ../vector { Vector, toward }
import ./brush { Brush }
import ./colors

pub fn draw_marks(brush: Brush, pass: Reading, is_chosen: Bool) {
  color = if pass.seen is some(:lost) { colors.lost } else { colors.seen }
  start = pass.launch.start()
  brush.line(
    [start - toward(pass.launch.heading()) * (9.0 * brush.pixel), start],
    color,
    width: 1.5,
  )
  brush.disc(start, 2.0 * brush.pixel, color)

  seen = pass.seen else return
  badge = badge_point(pass.launch, seen, brush.pixel)
  if is_chosen {
    brush.ring(badge, 12.5 * brush.pixel, colors.launcher, width: 1.5)
  }

  if seen is :emerged(exit) {
    brush.line([exit.at, badge], color, width: 2.0)
    brush.disc(exit.at, 4.0 * brush.pixel, color)
    brush.disc(badge, 9.5 * brush.pixel, color)
    brush.label("{pass.number}", badge, colors.ink)
  } else {
    brush.disc(badge, 9.0 * brush.pixel, colors.ink)
    brush.ring(badge, 9.0 * brush.pixel, color, width: 1.5, dash: 2.0)
    brush.label("{pass.number}", badge, color)
  }
}

pub fn draw_hint(brush: Brush, pass: Reading, is_chosen: Bool) {
  some(:emerged(exit)) = pass.seen else return
  found = hint_from(pass.launch, exit) else return
  brush.faded(if is_chosen { 1.0 } else { 0.4 }, () => {
    brush.beam(found.corner, found.pull, 17.0, 75.0, colors.seen)
  })

  if is_chosen {
    brush.line([pass.launch.start(), found.corner, exit.at], "{colors.seen}88", dash: 1.0)
  }
}

// Shows a beacon sink into the dust, and then either burst out or be given up.
pub fn draw_voyage(brush: Brush, pass: Reading, days: F64) {
  seen = pass.seen else return draw_wait(brush, pass, days)
  since = days - day_of_news(seen)
  brush.faded(1.0 - since / afterglow_days, () => {
    ripple = (6.0 + 5.0 * since) * brush.pixel
    if seen is :emerged(exit) {
      brush.ring(exit.at, ripple, colors.seen, width: 2.0)
      draw_beacon(brush, exit.at + exit.velocity * since, exit.velocity * min(since, 1.0))
    } else {
      brush.ring(pass.launch.start(), ripple, colors.lost, width: 2.0)
    }
  })
}

fn draw_wait(brush: Brush, pass: Reading, days: F64) {
  (start, inward) = (pass.launch.start(), toward(pass.launch.heading()))
  depth = F64(pass.launch.speed) * days
  brush.faded(1.0 - depth / 22.0, () => draw_beacon(brush, start + inward * depth, inward * depth))
  clock = badge_point(pass.launch, :lost, brush.pixel)
  brush.disc(clock, 14.0 * brush.pixel, colors.ink)
  brush.label("{days.floor()} d", clock, colors.seen)
}

fn draw_beacon(brush: Brush, at: Vector, tail: Vector) {
  brush.line([at - tail, at], "{colors.seen}88", width: 2.0)
  brush.glow(at, 22.0 * brush.pixel, colors.seen)
  brush.disc(at, 3.0 * brush.pixel, "white")
}
