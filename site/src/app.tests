import test_tabs { BoundingBox, css, wait }
import ./helpers { color_at, open_game, place, send }

with test_tabs

test "the dust is opaque right out to the rim" {
  tab = open_game()
  for (x, y) in [(0.0, 0.0), (-50.0, 20.0), (69.0, 69.0), (0.0, -98.0)] {
    expect color_at(tab, x, y).a == 255
  }
}

test "the page and its table fit each size of screen" {
  tab = open_game()
  send(tab, 140, -30, 6)
  wait(4s)
  place(tab, -50.0, 20.0, 6)
  for (width, height) in [(390, 800), (844, 390), (820, 1100), (1024, 700)] {
    tab.resize(width, height)
    expect not tab.overflows_horizontally(css("html")) and not tab.overflows_horizontally(css("td"))
    expect tab.bounding_box(css(".fit")).x + tab.bounding_box(css(".fit")).width < F64(width - 8)
  }
}

test "random use never breaks the page" {
  set_time_limit(120s)
  open_game().run_random_steps(60)
}

fn holds(outer: BoundingBox, inner: BoundingBox) -> Bool {
  outer.x <= inner.x
    and inner.x + inner.width <= outer.x + outer.width
    and outer.y <= inner.y
    and inner.y + inner.height <= outer.y + outer.height
}

test "at 720 by 560, the cloud's name is clear of the rim's 330°" {
  tab = open_game()
  tab.resize(720, 560)
  (canvas, name) = (tab.bounding_box(css("canvas")), tab.bounding_box(css(".masthead span")))

  // The canvas is 336 wide, which puts the labels 152 pixels from its middle.
  (x, y) = (canvas.x + 168.0 - 76.0, canvas.y + canvas.height / 2.0 - 132.0)
  expect canvas.width == 336.0
  expect not name.overlaps(BoundingBox { x: x - 14.0, y: y - 6.0, width: 28.0, height: 12.0 })
}

test "at 320 wide, the strip holds its advice and its button, and the log its numbers" {
  tab = open_game()
  tab.click("Send beacon")
  wait(2s)
  tab.resize(320, 568)
  for (outer, inner) in [
    (".coach", ".coach p"),
    (".coach", ".gale"),
    ("tbody tr > :first-child", ".pass-number"),
  ] {
    expect holds(tab.bounding_box(css(outer)), tab.bounding_box(css(inner)))
  }
}
