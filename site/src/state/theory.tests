import test_tabs { BrowserTab, css, wait }
import ../helpers {
  blow_dust_anyway, blue, color_at, colors_at, open_game, place, press_at, red, send, trials_of,
}

with test_tabs

test "the prediction is a straight line until a mass is put in its way" {
  tab = open_game()
  tab.click("Send beacon")
  expect tab.count(css(".fit")) == 0
  wait(2s)
  expect tab.texts(css(".sent")) == ["270°, 0° 16 km/s"]
  expect tab.texts(css("td .predicted :last-child")) == ["90.0°", "0.0°", "12.5", "16.0"]

  // The exits are 27 units apart, and 100 / (1 + 27 / 12) is just over 30.
  expect tab.texts(css(".fit")) == ["30%"]
  tab.click("Add mass")
  expect tab.texts(css("td .predicted :last-child")) == ["lost", "–", "–", "–"]
  expect tab.texts(css(".fit")) == ["0%"]
  expect tab.texts(css("td .seen")) == ["105.5°", "10.7° R", "12.3", "15.6"]
}

test "masses are chosen, weighed and removed, and each step can be undone" {
  tab = open_game()
  expect tab.is_disabled("Mass 3") and tab.is_disabled("Remove mass") and tab.is_disabled("Undo")
  tab.click("Add mass")
  tab.click("Add mass")
  tab.click("5 at H8")
  tab.double_click("Mass 3")
  expect trials_of(tab) == ["3 at H8", "5 at H7"]
  tab.click("Remove mass")
  expect trials_of(tab) == ["5 at H7"]
  tab.click("Undo")
  tab.click("Undo")
  expect trials_of(tab) == ["5 at H7", "5 at H8"]
  tab.click("Redo")
  expect trials_of(tab) == ["3 at H8", "5 at H7"]
}

test "there's room for six masses" {
  tab = open_game()
  for _ in 0..6 { tab.click("Add mass") }
  expect trials_of(tab).size == 6 and tab.is_disabled("Add mass")
  press_at(tab, 50.0, 50.0)
  expect trials_of(tab).size == 6 and tab.is_visible("Remove a trial mass to place another.")
}

test "a red arc spans a prediction's miss, and a blue dot shows how late it is" {
  tab = open_game()
  send(tab, 0, 10, 10)
  wait(3s)
  place(tab, 0.0, -30.0, 5)

  // The exits are at 151° and 213°, and the real one was on day 18.2.
  expect color_at(tab, 0.0, 100.0) == red and color_at(tab, 100.0, 0.0) != red
  expect color_at(tab, 45.1, 79.4) == blue
}

test "the aim's preview follows the trial masses, and doesn't give the planet away" {
  tab = open_game()
  tab.type("From", "0")
  tab.type("Angle", "10")
  tab.type("Speed", "10")

  // The preview ends in a pale ring, which would pass through here if it knew of the planet.
  expect color_at(tab, -55.2, 86.2).g < 80
  place(tab, -50.0, 20.0, 6)
  expect color_at(tab, -55.2, 86.2).g > 100
}

test "every one of six masses counts toward the predictions, and the right five match slow passes" {
  set_time_limit(120s)
  tab = open_game(address: "/?cloud=deep-95")
  for bearing in [0, 120, 240] { send(tab, bearing, 40, 5) }
  wait(6s)
  for (x, y, mass) in [
    (40.0, 50.0, 4), (0.0, -60.0, 8), (-60.0, -20.0, 2), (10.0, 0.0, 1), (50.0, -30.0, 1),
  ] {
    expect not tab.is_visible("100% fit")
    place(tab, x, y, mass)
  }

  expect tab.is_visible("100% fit") and tab.is_visible("3 of 3 matched")
  expect tab.texts(css("td .predicted :last-child")) == tab.texts(css("td .seen"))
  place(tab, -20.0, 70.0, 1)
  expect not tab.is_visible("100% fit")
}

fn panel_of(tab: BrowserTab) -> (List<Text>, List<Text>) {
  (trials_of(tab), tab.texts(css(".trial[aria-pressed=true]")))
}

test "undo and redo bring back the masses and which was chosen, after any kind of change" {
  set_time_limit(120s)
  tab = open_game()
  for _ in 0..3 { tab.click("Add mass") }
  for key in ["left", "7", "delete", "a"] {
    tab.click("5 at H8")
    before = panel_of(tab)
    tab.press(key)
    after = panel_of(tab)
    expect after != before
    tab.click("Undo")
    expect panel_of(tab) == before
    tab.click("Redo")
    expect panel_of(tab) == after
    tab.click("Undo")
  }
}

test "the choice falls to another mass when one is removed, and comes back with it" {
  tab = open_game()
  place(tab, 0.0, 0.0, 2)
  place(tab, 40.0, 0.0, 7)
  tab.press("backspace")
  expect panel_of(tab) == (["2 at H8"], ["2 at H8"])
  tab.click("Undo")
  expect panel_of(tab) == (["2 at H8", "7 at L8"], ["7 at L8"])

  blow_dust_anyway(tab)
  expect tab.texts(css(".stars span")) == ["☆", "☆", "☆"]
  expect tab.texts(css(".verdict li")) == ["Mass 6 at C10 missed", "2 stray trial masses"]
}

// Returns whether the mass at H8 is filled in, and whether its site's name is written above it.
fn marks_at_h8(tab: BrowserTab) -> (Bool, Bool) {
  across_name = List.filled_by(13, step => (F64(step) * 0.4 - 2.4, -9.7))
  (
    color_at(tab, -1.8, 0.0) == blue,
    colors_at(tab, across_name).any(it => it.r > 220 and it.g > 220),
  )
}

test "the chosen mass is filled in and named, until the guess is final" {
  tab = open_game()
  tab.set_reduced_motion(true)
  place(tab, 0.0, 0.0, 2)
  expect marks_at_h8(tab) == (true, true)
  blow_dust_anyway(tab)
  expect marks_at_h8(tab) == (false, false)
}
