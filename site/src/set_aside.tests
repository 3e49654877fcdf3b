// Setting a pass aside, across the whole page.
import test_tabs { BrowserTab, css, wait }
import ./helpers { open_deep_77, open_game, place, press_at, release_at, send, trials_of }

with test_tabs

// Beacons 1 to 7 fit 0%, 35%, 64%, 100%, 89%, 64% and 0%, and the last is chosen.
fn open_seven_passes() -> BrowserTab {
  tab = open_deep_77()
  tab.set_reduced_motion(true)
  send(tab, 90, -30, 8)
  wait(4s)
  expect gauge_of(tab) == ["50% fit", "1 of 7 matched"]
  tab
}

fn gauge_of(tab: BrowserTab) -> List<Text> { tab.texts(css(".gauge :is(b, small)")) }

fn bar_of(tab: BrowserTab) -> Text? { tab.attribute(css(".gauge-track div"), "style") }

fn chosen_in(tab: BrowserTab) -> List<Text> { tab.texts(css(".chosen .pass-number")) }

fn drag_to_k7(tab: BrowserTab) {
  press_at(tab, 0.0, 0.0)
  release_at(tab, 30.0, -10.0)
  expect trials_of(tab).has("5 at K7")
}

test "X sets the chosen pass aside, and brings it back" {
  set_time_limit(120s)
  tab = open_seven_passes()
  before = tab.screen()

  // The key is held long enough to repeat.
  tab.key_down("x")
  tab.key_repeat("x")
  tab.key_up("x")
  expect gauge_of(tab) == ["58% fit", "1 of 6 matched, 1 set aside"]
  expect bar_of(tab) == "width: 58%;"
  expect tab.texts(css(".fit")) == ["0%", "64%", "89%", "100%", "64%", "35%", "0%"]
  expect chosen_in(tab) == ["7"] and tab.is_visible("17 beacons left")
  tab.press("x")
  expect tab.screen() == before
}

test "Undo and Redo leave alone what's set aside" {
  set_time_limit(120s)
  tab = open_seven_passes()
  drag_to_k7(tab)
  tab.press("x")
  tab.click("Undo")
  expect trials_of(tab).has("5 at H8")
  expect gauge_of(tab) == ["58% fit", "1 of 6 matched, 1 set aside"]
  tab.press("x")
  tab.click("Redo")
  expect trials_of(tab).has("5 at K7") and gauge_of(tab) == ["38% fit", "1 of 7 matched"]
}

test "X does nothing until there's news, and a new cloud starts with nothing set aside" {
  tab = open_game()
  for key in ["x", "s", "x"] { tab.press(key) }
  expect gauge_of(tab) == ["No evidence yet", "0 of 0 matched"]
  wait(2s)
  place(tab, -50.0, 20.0, 6)
  expect gauge_of(tab) == ["100% fit", "1 of 1 matched"]
  tab.press("x")
  expect gauge_of(tab) == ["No passes in use", "0 of 0 matched, 1 set aside"]

  tab.visit("/?cloud=twins-4")
  tab.click("Leave")
  tab.press("s")
  wait(6s)
  expect gauge_of(tab)[1] == "0 of 1 matched"
}
