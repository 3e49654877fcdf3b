import test_tabs { css, wait }
import ../helpers { open_game, place, point_at, press_at, release_at, trials_of }

with test_tabs

test "a cloud can be solved with keys alone" {
  tab = open_game()
  for key in "s a left left left left left down down 6".words() { tab.press(key) }
  wait(2s)
  expect trials_of(tab) == ["6 at C10"] and tab.texts(css(".fit")) == ["100%"]
  tab.press("ctrl+z")
  expect trials_of(tab) == ["5 at C10"]
  tab.press("ctrl+shift+z")
  expect trials_of(tab) == ["6 at C10"]
}

test "a nudged mass hops over another, and stops at the edge of the grid" {
  tab = open_game()
  place(tab, 60.0, 0.0, 1)
  place(tab, 50.0, 0.0, 2)
  tab.press("right")
  tab.press("right")
  expect trials_of(tab) == ["1 at N8", "2 at O8"]
}

test "a slider keeps its arrow keys, and the help keeps all of them" {
  tab = open_game()
  tab.press("a")
  tab.press_in("Speed", "left")
  expect tab.value("Speed") == "15" and trials_of(tab) == ["5 at H8"]
  tab.click("How to play")
  tab.press("s")
  tab.click("Got it")
  expect tab.is_visible("8 beacons left")
}

test "Escape cancels a drag, and Delete in the middle of one leaves the other masses alone" {
  tab = open_game()
  place(tab, 0.0, 0.0, 1)
  place(tab, 30.0, 0.0, 2)
  for (key, left) in [("escape", "1 at H8, 2 at K8"), ("delete", "1 at H8")] {
    press_at(tab, 30.0, 0.0)
    point_at(tab, 30.0, 40.0)
    tab.press(key)
    release_at(tab, 30.0, 50.0)
    expect trials_of(tab).join(", ") == left
  }
}

test "holding S while the launcher moves sends just one beacon" {
  tab = open_game()
  tab.key_down("s")
  press_at(tab, 0.0, 100.0)
  tab.key_repeat("s")
  expect tab.is_visible("7 beacons left")
}

test "after a move is undone, the arrow keys still move the same mass" {
  tab = open_game()
  place(tab, 0.0, 0.0, 1)
  place(tab, 40.0, 40.0, 9)
  tab.click("1 at H8")
  for key in ["left", "ctrl+z", "right"] { tab.press(key) }
  expect trials_of(tab) == ["1 at I8", "9 at L12"]
}

test "a mass that's added after the held one is deleted doesn't take over the drag" {
  tab = open_game()
  place(tab, 0.0, 0.0, 3)
  press_at(tab, 0.0, 0.0)
  point_at(tab, 40.0, 40.0)
  tab.press("delete")
  tab.press("a")
  tab.pointer_up()
  expect trials_of(tab) == ["5 at H8"]
}

test "however the held mass leaves its site, and whatever comes there next, the drag is over" {
  set_time_limit(120s)
  tab = open_game()
  for keys in [
    "delete ctrl+z",
    "ctrl+z a",
    "ctrl+z ctrl+shift+z",
    "left a",
    "a delete delete a",
    "up down",
  ] {
    // This places a mass at H8, and holds it.
    press_at(tab, 0.0, 0.0)
    point_at(tab, 40.0, 40.0)
    for key in keys.words() { tab.press(key) }
    before = trials_of(tab)
    expect before.has("5 at H8")
    release_at(tab, 40.0, 50.0)
    expect trials_of(tab) == before
    for _ in before { tab.press("delete") }
  }
}
