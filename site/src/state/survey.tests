import test_tabs { BrowserTab, css, wait }
import ../helpers { open_game, place, point_at, send }

with test_tabs

// Returns all that a player can read, apart from the cloud's number.
fn all_told(tab: BrowserTab, number: Int) -> List<Text> {
  [
    tab.screen().replace("no. {number}", "no. N"),
    tab.attribute(css("canvas"), "style") else panic("the canvas has no cursor"),
    (tab.stored(:local, "survey") else panic("nothing is saved")).replace(
      "\"number\":{number}",
      "N",
    ),
  ]
}

test "clouds of three planets and of five read the same, until their news differs" {
  set_time_limit(120s)
  three = open_game(address: "/?cloud=deep-1")
  five = open_game(address: "/?cloud=deep-6", browser: "another")

  for tab in [three, five] {
    // This mass is a planet of the first cloud.
    place(tab, 20.0, -20.0, 7)

    // The first cloud traps this beacon for good, and in the second it crashes on day 23.
    send(tab, 210, 10, 4)

    // The pointer rests on a planet of the second.
    point_at(tab, -40.0, 20.0)
  }

  for _ in 0..8 {
    wait(750ms)
    expect all_told(three, 1) == all_told(five, 6)
  }

  expect three.texts(css("td .seen")) == ["lost", "–", "–", "–"]

  // This one comes out on day 34 or on day 45, and a second is 12 days.
  for tab in [three, five] { send(tab, 240, -30, 4) }
  wait(2.75s)
  expect all_told(three, 1) == all_told(five, 6)
  wait(750ms)
  expect not three.has_text(css("tbody"), "inside…") and five.has_text(css("tbody"), "inside…")
  expect all_told(three, 1) != all_told(five, 6)
}
