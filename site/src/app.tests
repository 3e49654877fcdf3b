import test_tabs { css, wait }
import ./helpers { color_at, open_game, place, send }

with test_tabs

test "the dust is opaque right out to the rim" {
  tab = open_game()
  for (x, y) in [(0.0, 0.0), (-50.0, 20.0), (69.0, 69.0), (0.0, -98.0)] {
    expect color_at(tab, x, y).a == 255
  }
}

test "the page and its table fit each size of screen" {
  tab = open_game()
  send(tab, 140, -30, 6)
  wait(4s)
  place(tab, -50.0, 20.0, 6)
  for (width, height) in [(390, 800), (844, 390), (820, 1100), (1024, 700)] {
    tab.resize(width, height)
    expect not tab.overflows_horizontally(css("html")) and not tab.overflows_horizontally(css("td"))
    expect tab.bounding_box(css(".fit")).x + tab.bounding_box(css(".fit")).width < F64(width - 8)
  }
}

test "random use never breaks the page" {
  set_time_limit(120s)
  open_game().run_random_steps(60)
}
