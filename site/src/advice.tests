// What the advice says of the chosen pass. readiness.tests has what it says of a matching guess.
import test_tabs { css, wait }
import ./deep_77 { open_deep_77 }
import ./helpers { advice_in, color_at, open_game, place, point_at, press_at, send }

with test_tabs

test "the advice leads a newcomer from the first beacon to the answer" {
  tab = open_game()
  expect advice_in(tab).starts_with("This cloud hides 1 planet.")
  unlit = color_at(tab, -45.0, 7.0)
  tab.click("Send beacon")
  expect advice_in(tab) == "Beacon 1 is somewhere in the dust…"
  wait(2s)
  expect advice_in(tab)
    == "Beacon 1 bent 10.7° to its right, pulled along the gold beam. Press the dust to place a trial mass."
  expect color_at(tab, -45.0, 7.0).g > unlit.g + 40

  place(tab, -50.0, 20.0, 6)
  expect advice_in(tab).starts_with("Every pass matches, but that may be luck.")
  send(tab, 140, -30, 6)
  wait(4s)
  expect advice_in(tab) == "Every pass matches. Blow the dust away when you're ready."
  tab.click("Mass 5")
  expect advice_in(tab) == "Beacon 2 bent 92.7° to its right, which points to no one place."
}

test "a lost beacon is explained" {
  tab = open_game()
  send(tab, 270, 22, 16)
  wait(6s)
  expect advice_in(tab).starts_with("Beacon 1 never came out.")
}

test "a bend to the left is called that" {
  tab = open_game()
  send(tab, 90, 0, 16)
  wait(2s)
  expect advice_in(tab).contains("° to its left, pulled along the gold beam.")
}

const allowing = "Allowing for your other masses, beacon"

test "with other masses, the advice gives the turn at the crossing, or a beacon that has a beam" {
  set_time_limit(120s)
  tab = open_deep_77()
  for (number, advice) in [
    (2, "{allowing} 2 bent 4.2° to its left, pulled along the gold beam."),
    (1, "{allowing} 1 bent 3.6° to its left, pulled along the gold beam."),
    (5, "{allowing} 5 bent 2.7° to its left, pulled along the gold beam."),
    (6, "{allowing} 6 points to no one place. Try beacon 2."),
    (4, "Beacon 4 matches, but some others don't. Choose one to study it."),
    (3, "{allowing} 3 points to no one place. Try beacon 2."),
  ] {
    tab.click("Beacon {number}")
    expect advice_in(tab) == advice
  }

  expect tab.has_text(css("tr.chosen"), "25.7° L")
  tab.click("5 at E4")
  expect advice_in(tab) == "{allowing} 3 bent 23.6° to its left, pulled along the gold beam."
  tab.click("Beacon 6")
  expect advice_in(tab) == "{allowing} 6 bent 10.1° to its right, pulled along the gold beam."

  // This one's legs cross twice.
  tab.click("5 at H8")
  send(tab, 90, -30, 8)
  expect advice_in(tab) == "Beacon 7 is somewhere in the dust…"
  wait(6s)
  expect advice_in(tab) == "{allowing} 7 points to no one place. Try beacon 2."
}

test "one other mass is allowed for, even while the chosen one is carried out of the cloud" {
  tab = open_game()
  tab.click("Send beacon")
  wait(2s)

  // The first mass is the planet, which leaves the second nothing to explain.
  place(tab, -50.0, 20.0, 6)
  place(tab, 30.0, -30.0, 5)
  expect advice_in(tab) == "{allowing} 1 points to no one place."
  tab.click("6 at C10")
  advice = advice_in(tab)
  expect advice.starts_with("{allowing} 1 bent")
  press_at(tab, -50.0, 20.0)
  point_at(tab, -90.0, 90.0)
  expect advice_in(tab) == advice
  tab.pointer_up()
  expect advice_in(tab) == "Beacon 1 bent 10.7° to its right, pulled along the gold beam."
}
