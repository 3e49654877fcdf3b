import test_tabs { BrowserTab, css, wait }
import ../deep_77 { open_deep_77 }
import ../helpers {
  blow_dust_anyway, color_at, colors_at, gold, open_game, pick_level, red, send, trials_of,
}

with test_tabs

const switch = "Other paths"

// Returns whether beacon 4's green path and beacon 3's red arc are drawn, in deep-77.
fn other_marks(tab: BrowserTab) -> (Bool, Bool) {
  (color_at(tab, -16.27, 35.0).g > 120, color_at(tab, -93.5, -35.5).r > 180)
}

test "P leaves only the chosen pass's path and arc, and changes nothing else" {
  set_time_limit(120s)
  tab = open_deep_77()
  tab.set_reduced_motion(true)
  tab.click("Beacon 2")
  expect tab.is_checked(switch) and other_marks(tab) == (true, true)

  // These are in the three beams, on the six numbers, and on the chosen pass's path and arc.
  kept = [
    (34.0, -33.0), (45.0, -14.0), (15.0, -5.0),
    (112.0, -8.2), (65.0, 90.0), (-105.0, -37.0), (0.0, 109.5), (-34.0, -103.5), (4.5, -108.0),
    (42.5, 91.5), (50.0, 86.6),
  ]
  colors = colors_at(tab, kept)
  expect colors.count(it => it == gold) == 5 and colors.last() == red
  (words, save) = (tab.texts(css(".coach, tbody")), tab.stored(:local, "survey"))

  tab.press("p")
  expect not tab.is_checked(switch) and other_marks(tab) == (false, false)
  expect colors_at(tab, kept) == colors
  expect tab.texts(css(".coach, tbody")) == words and tab.stored(:local, "survey") == save
  tab.click("Beacon 4")
  expect other_marks(tab) == (true, false) and color_at(tab, 50.0, 86.6) != red

  tab.click("Undo")
  expect trials_of(tab).size == 3 and not tab.is_checked(switch)
  tab.reload()
  expect tab.is_checked(switch)
}

test "the switch and its key agree, and it stays as it's set for a new cloud" {
  tab = open_game()
  tab.click(switch)
  expect not tab.is_checked(switch)

  // The switch has the focus, and the key is held long enough to repeat.
  tab.key_down("p")
  tab.key_repeat("p")
  tab.key_up("p")
  expect tab.is_checked(switch)
  tab.press("p")
  pick_level(tab, "Twins")
  expect tab.is_visible("12 beacons left") and not tab.is_checked(switch)
}

test "every true path is shown, whatever the switch says" {
  tab = open_game()
  tab.set_reduced_motion(true)
  send(tab, 0, 10, 10)
  send(tab, 270, 0, 16)
  if each(false, true) { tab.click(switch) }
  blow_dust_anyway(tab)

  // Beacon 1 was here on day 13, and beacon 2 is chosen.
  color = color_at(tab, -28.6, 33.5)
  expect color.a > 100 and color.r > color.b + 100
}

test "the help explains the beams, their limit, and the switch and its key" {
  tab = open_game()
  tab.click("How to play")
  for words in [
    "show where the chosen mass belongs, taking your other masses as right",
    "If your other masses are wrong, or two planets are missing, a beam can point at nothing.",
    "Turn off Other paths",
    "Show or hide other paths",
  ] {
    expect tab.has_text(css(".help"), words)
  }
}
