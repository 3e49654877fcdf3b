// The things that the player moves.
import ../handles { arrow_tip }
import ../physics { Launch }
import ./brush { Brush }
import ./colors

pub fn draw_launcher(brush: Brush, aim: Launch) {
  (start, tip) = (aim.start(), arrow_tip(aim))
  brush.disc(tip, 12.0 * brush.pixel, "#ffffff22")
  brush.ring(tip, 12.0 * brush.pixel, "#ffffff66")
  brush.arrow(start, tip, colors.launcher, width: 2.5)
  brush.glow(start, 26.0 * brush.pixel, colors.launcher)
  brush.disc(start, 10.0 * brush.pixel, colors.ink)
  brush.ring(start, 10.0 * brush.pixel, colors.launcher, width: 2.5)
  brush.disc(start, 4.0 * brush.pixel, colors.launcher)
}
