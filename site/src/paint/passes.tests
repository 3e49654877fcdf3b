import test_tabs { BrowserTab, TestColor, css, wait }
import ../helpers { open_game, pixel_of, send }
import ../rules/cloud { Cloud, CloudId }
import ../rules/handles { badges }
import ../rules/physics { Launch }

with test_tabs

// Returns the pixels of the digit in a beacon's number.
fn digit_pixels(tab: BrowserTab, badge: Badge) -> List<TestColor> {
  (left, top) = pixel_of(tab, badge.at.x, badge.at.y)
  var pixels = List<TestColor>()
  for x in [-3.0, 0.0, 3.0] {
    for y in -4..=4 {
      pixels.push(tab.color_at(css("canvas"), left + x, top + F64(y)))
    }
  }

  pixels
}

test "no later beacon's line crosses a number, where they exit together or are lost together" {
  set_time_limit(120s)
  planets = Cloud(CloudId { level: :spark, number: 3 }).planets
  angle = each(-70, 22)
  passes = List.filled_by(8, index => {
    launch = Launch { bearing: 270, angle, speed: 20 - index }
    Reading { number: index + 1, launch, seen: planets.fly(launch).outcome }
  })

  tab = open_game()
  for pass in passes[..3] { send(tab, 270, angle, pass.launch.speed) }
  wait(7s)
  first_three = badges(passes, 100.0 / 296.0)[..3]
  before = first_three.map(badge => digit_pixels(tab, badge))
  for pass in passes[3..] { send(tab, 270, angle, pass.launch.speed) }
  wait(7s)
  expect first_three.map(badge => digit_pixels(tab, badge)) == before
}
