// Setting a pass aside, across the whole page. readiness.tests has its part in being ready.
import test_tabs { BrowserTab, TestColor, css, open_blank_tab, wait }
import ./deep_77 { in_beams, open_bare, open_deep_77 }
import ./helpers {
  advice_in, blow_dust_anyway, chosen_pass_in, color_at, colors_at, gauge_of, gold, layout_of,
  open_game, place, press_at, red, release_at, send, trials_of,
}
import ./rules/physics { Launch }

with test_tabs

const seventh = Launch { bearing: 90, angle: -30, speed: 8 }
const seven_launches = deep_77.launches + [seventh]

// Beacons 1 to 7 fit 0%, 35%, 64%, 100%, 89%, 64% and 0%, and the last is chosen.
fn open_seven_passes() -> BrowserTab {
  tab = open_deep_77()
  tab.set_reduced_motion(true)
  send(tab, seventh.bearing, seventh.angle, seventh.speed)
  wait(4s)
  expect gauge_of(tab) == ["50% fit", "1 of 7 matched"]
  tab
}

fn bar_of(tab: BrowserTab) -> Text? { tab.attribute(css(".gauge-track div"), "style") }

fn drag_to_k7(tab: BrowserTab) {
  press_at(tab, 0.0, 0.0)
  release_at(tab, 30.0, -10.0)
  expect trials_of(tab).has("5 at K7")
}

fn toggle(tab: BrowserTab, numbers: [Int]) {
  for number in numbers { tab.click("Set aside beacon {number}") }
}

fn dimmed_rows(tab: BrowserTab) -> List<Text> { tab.texts(css(".set-aside .pass-number")) }

// Returns the beacons whose predicted paths are drawn, going by a stretch that's beyond the
// launcher's arrow, and longer than a gap between two dashes.
fn paths_in(tab: BrowserTab, bare: BrowserTab) -> List<Int> {
  guess = layout_of(deep_77.trial_masses)
  [1, 2, 3, 4, 5, 6, 7].filter(number => {
    launch = seven_launches[number - 1]
    stretch = guess.fly(launch).path.filter(at => 40.0 < at.distance_to(launch.start()) < 43.0)
    points = stretch.map(at => (at.x, at.y))
    colors_at(tab, points) != colors_at(bare, points)
  })
}

const on_numbers = [
  (112.0, -8.2), (65.0, 90.0), (-105.0, -37.0), (-34.0, -103.5), (4.5, -108.0), (-95.0, -49.5),
]

const gray = TestColor { r: 0x8f, g: 0x8d, b: 0xad, a: 255 }

test "X sets the chosen pass aside, and brings it back" {
  set_time_limit(120s)
  tab = open_seven_passes()
  (bare, before) = (open_bare(), tab.screen())
  expect paths_in(tab, bare) == [1, 2, 3, 4, 5, 6, 7]

  // The key is held long enough to repeat.
  tab.key_down("x")
  tab.key_repeat("x")
  tab.key_up("x")
  expect gauge_of(tab) == ["58% fit", "1 of 6 matched, 1 set aside"]
  expect bar_of(tab) == "width: 58%;"
  expect tab.texts(css(".fit")) == ["0%", "64%", "89%", "100%", "64%", "35%", "0%"]
  expect chosen_pass_in(tab) == ["7"] and tab.is_visible("17 beacons left")
  expect advice_in(tab) == "Beacon 7 is set aside."
  expect paths_in(tab, bare) == [1, 2, 3, 4, 5, 6]
  tab.press("x")
  expect tab.screen() == before and paths_in(tab, bare) == [1, 2, 3, 4, 5, 6, 7]
}

test "a chosen pass that's set aside has no arc, beam or gold line, and gets them all back" {
  set_time_limit(120s)
  (tab, bare) = (open_seven_passes(), open_bare())
  tab.click("Beacon 2")
  gold_line = [0.0, 0.4, 0.8, 1.2, 1.6].map(down => (44.35 + 0.35 * down, 36.91 + down))
  marks: List<List<(F64, F64)>> = [[(50.0, 86.6)], [in_beams[1]], gold_line]
  before = marks.map(points => colors_at(tab, points))
  expect before[0] == [red]

  tab.press("x")
  for index, points in marks {
    colors = colors_at(tab, points)
    expect colors == colors_at(bare, points) and colors != before[index]
  }

  // Its number can still be pressed.
  expect colors_at(tab, on_numbers) == [gold, gray, gold, gold, gold, gold]
  tab.click("Beacon 1")
  press_at(tab, 65.0, 90.0)
  tab.pointer_up()
  expect advice_in(tab) == "Beacon 2 is set aside."
  tab.press("x")
  expect marks.map(points => colors_at(tab, points)) == before
}

test "the other beams stay where they were, and the advice names one of those" {
  set_time_limit(120s)
  (tab, bare) = (open_seven_passes(), open_bare())
  (lit, unlit) = (colors_at(tab, in_beams), colors_at(bare, in_beams))
  for index in 0..3 { expect lit[index] != unlit[index] }
  toggle(tab, [2, 7])
  expect gauge_of(tab) == ["63% fit", "1 of 5 matched, 2 set aside"]
  expect dimmed_rows(tab) == ["7", "2"] and chosen_pass_in(tab) == ["7"]
  expect colors_at(tab, in_beams) == [lit[0], unlit[1], lit[2]]

  no_place = "Allowing for your other masses, beacon 3 points to no one place."
  tab.click("Beacon 3")
  expect advice_in(tab) == "{no_place} Try beacon 1."
  toggle(tab, [1, 5])
  expect advice_in(tab) == no_place
  tab.click("Beacon 5")
  expect advice_in(tab) == "Beacon 5 is set aside."
}

test "a row that's set aside follows the guess, and its beam comes back with it" {
  set_time_limit(120s)
  tab = open_seven_passes()
  beam = colors_at(tab, [in_beams[1]])
  toggle(tab, [2, 7])
  drag_to_k7(tab)
  expect gauge_of(tab)[0] == "49% fit" and tab.texts(css(".fit"))[5] == "27%"
  expect colors_at(tab, [in_beams[1]]) != beam
  toggle(tab, [2, 7])
  expect gauge_of(tab) == ["38% fit", "1 of 7 matched"] and colors_at(tab, [in_beams[1]]) == beam
}

test "with every pass set aside only their numbers are left, and a new beacon still counts" {
  set_time_limit(120s)
  (tab, bare) = (open_seven_passes(), open_bare())
  lost_digit = List.filled_by(9, down => (0.3, 107.7 + F64(down) / 3.0))
  expect colors_at(tab, lost_digit).any(it => it.r > 200)
  toggle(tab, [1, 2, 3, 4, 5, 6, 7])
  expect gauge_of(tab) == ["No passes in use", "0 of 0 matched, 7 set aside"]
  expect bar_of(tab) == "width: 0%;"
  expect paths_in(tab, bare) == [] and colors_at(tab, in_beams) == colors_at(bare, in_beams)
  expect colors_at(tab, on_numbers).all(it => it == gray)
  expect colors_at(tab, lost_digit).map(it => it.r).max() is some(brightest)
    and 110 < brightest <= gray.r

  send(tab, 45, 0, 4)
  tab.press("x")
  expect gauge_of(tab) == ["No passes in use", "0 of 0 matched, 7 set aside"]
  expect advice_in(tab) == "Beacon 8 is somewhere in the dust…"
  expect tab.is_disabled("Set aside beacon 8")
  wait(6s)
  expect tab.is_enabled("Set aside beacon 8")
  expect gauge_of(tab)[1].ends_with(" of 1 matched, 7 set aside")
}

test "once the dust is gone, every pass is back for good" {
  set_time_limit(120s)
  tab = open_seven_passes()
  toggle(tab, [2, 7])
  blow_dust_anyway(tab)
  tab.press("x")
  expect gauge_of(tab) == ["50% fit", "1 of 7 matched"] and tab.is_visible("Partly found")
  expect colors_at(tab, on_numbers).all(it => it == gold)
  expect dimmed_rows(tab).is_empty() and tab.count(css(".aside-toggle:disabled")) == 7

  planets = layout_of(deep_77.found_planets[..] + [(3, -1, 1)])
  for launch in seven_launches {
    // This is clear of the planets' glow, and of the launcher's arrow.
    at = planets.fly(launch).path.first_where(it => it.distance_to(launch.start()) > 55.0)
      else panic("the path is too short")
    color = color_at(tab, at.x, at.y)
    expect color.a > 100 and color.r > color.b + 100
  }
}

test "the advice sends the player to study a miss only while one is in use" {
  set_time_limit(120s)
  tab = open_game()
  send(tab, 130, 10, 18)
  send(tab, 130, 20, 15)
  place(tab, 20.0, 30.0, 1)
  send(tab, 270, 0, 16)
  send(tab, 179, 20, 12)
  wait(6s)
  toggle(tab, [4])
  tab.click("Beacon 1")
  expect gauge_of(tab)[0] == "77% fit"
  expect advice_in(tab) == "Beacon 1 matches, but some others don't. Choose one to study it."

  toggle(tab, [3])
  expect gauge_of(tab) == ["100% fit", "2 of 2 matched, 2 set aside"]
  expect advice_in(tab) == "Beacon 1 matches, but beacon 3, which is set aside, doesn't."
  tab.click("Blow the dust away")
  tab.click("Keep looking")
  tab.click("Beacon 3")
  expect advice_in(tab) == "Beacon 3 is set aside."
}

test "on a phone, a finger works the toggle without choosing its pass" {
  tab = open_blank_tab()
  tab.add_touch_screen()
  tab.resize(each(320, 390), 800)
  tab.visit("/")
  tab.set_frame_rate(4)
  send(tab, 270, 0, 16)
  send(tab, 0, 10, 10)
  wait(2s)
  box = tab.bounding_box("Set aside beacon 1")
  expect box.width >= 30.0 and box.height >= 40.0
  for is_set_aside in [true, false] {
    tab.tap("Set aside beacon 1")
    expect tab.attribute("Set aside beacon 1", "aria-pressed") == "{is_set_aside}"
    expect dimmed_rows(tab).has("1") == is_set_aside and chosen_pass_in(tab) == ["2"]
  }
}

test "a second tab and a reload show the same passes set aside" {
  set_time_limit(120s)
  (tab, early) = (open_seven_passes(), open_game())
  toggle(tab, [2, 4, 7])
  shown = [gauge_of(tab), gauge_of(early), gauge_of(open_game())]
  tab.reload()
  expect (shown[..] + [gauge_of(tab)]).all(it => it == ["54% fit", "0 of 4 matched, 3 set aside"])
  expect dimmed_rows(tab) == ["7", "4", "2"] and dimmed_rows(early) == ["7", "4", "2"]
}

test "Undo and Redo leave alone what's set aside" {
  set_time_limit(120s)
  tab = open_seven_passes()
  drag_to_k7(tab)
  tab.press("x")
  tab.click("Undo")
  expect trials_of(tab).has("5 at H8")
  expect gauge_of(tab) == ["58% fit", "1 of 6 matched, 1 set aside"]
  tab.press("x")
  tab.click("Redo")
  expect trials_of(tab).has("5 at K7") and gauge_of(tab) == ["38% fit", "1 of 7 matched"]
}

test "X does nothing until there's news, and a new cloud starts with nothing set aside" {
  tab = open_game()
  for key in ["x", "s", "x"] { tab.press(key) }
  expect gauge_of(tab) == ["No evidence yet", "0 of 0 matched"]
  wait(2s)
  place(tab, -50.0, 20.0, 6)
  expect gauge_of(tab) == ["100% fit", "1 of 1 matched"]
  tab.press("x")
  expect gauge_of(tab) == ["No passes in use", "0 of 0 matched, 1 set aside"]

  tab.visit("/?cloud=twins-4")
  tab.click("Leave")
  tab.press("s")
  wait(6s)
  expect gauge_of(tab)[1] == "0 of 1 matched"
}

test "a pass that's set aside in one tab costs another neither its choice, its aim nor its Undo" {
  set_time_limit(120s)
  (one, other) = (open_game(), open_game())
  send(one, 270, 0, 16)
  send(one, 0, 10, 10)
  wait(2s)
  one.click("Add mass")
  one.click("Beacon 1")
  one.type("From", "45")
  before = one.screen()
  toggle(other, [2])
  expect dimmed_rows(one) == ["2"] and chosen_pass_in(one) == ["1"]
  toggle(one, [1])
  toggle(other, [2])
  expect dimmed_rows(one) == ["1"]
    and dimmed_rows(other) == ["1"]
    and chosen_pass_in(other) == ["2"]
  toggle(other, [1])
  expect one.screen() == before and one.is_enabled("Undo")
}

// The wait for a beacon is only in the tab that sent it.
test "a beacon that another tab sets aside is no longer awaited, and the rest still are" {
  set_time_limit(120s)
  (one, other) = (open_game(), open_game())
  send(one, 270, 0, 16)
  send(one, 0, 10, 10)
  expect gauge_of(one) == ["No evidence yet", "0 of 0 matched"]
  toggle(other, [1])
  expect gauge_of(one) == ["No passes in use", "0 of 0 matched, 1 set aside"]
  expect one.texts(css("td:nth-child(3) .seen")) == ["inside…", "105.5°"]
}

test "the help explains the toggle and its key" {
  tab = open_game()
  tab.click("How to play")
  expect tab.has_text(css(".help"), "use its Set aside toggle in the log, or choose it and press X")
  expect tab.has_text(css(".help dl"), "Set the chosen pass aside, or bring it back")
}
