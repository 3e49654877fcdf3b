import test_tabs { BrowserTab, css, wait }
import ../helpers { blow_dust_anyway, color_at, gold, open_game, send }

with test_tabs

test "an exit is logged and drawn once the beacon is out, and not before" {
  tab = open_game()
  expect tab.is_visible("Each beacon's exit will be logged here.")
  send(tab, 0, 10, 10)
  expect tab.texts(css(".dial b")) == ["0°", "10° R", "10 km/s"]
  expect tab.has_text(css("tbody"), "inside…")
  expect color_at(tab, -53.9, 84.2) != gold
  wait(2s)
  expect tab.texts(css("td .seen")) == ["212.6°", "18.7° R", "18.2", "10.4"]
  wait(1s)
  expect color_at(tab, -53.9, 84.2) == gold
}

test "a beacon that crashes on day 3 isn't given up until day 60" {
  tab = open_game()
  send(tab, 270, 22, 16)
  wait(4.7s)
  expect tab.has_text(css("tbody"), "inside…")
  wait(1s)
  expect tab.texts(css("td .seen")) == ["lost", "–", "–", "–"]
}

test "a double click sends one beacon, and the eighth is the last" {
  tab = open_game()
  tab.double_click("Send beacon")
  expect tab.is_visible("7 beacons left") and tab.is_visible("Change the aim to send another.")
  for bearing in 1..=7 { send(tab, bearing, 0, 20) }
  tab.type("From", "90")
  expect tab.is_visible("0 beacons left") and tab.is_disabled("Send beacon")
  wait(2s)
  expect tab.texts(css(".pass-number")) == ["8", "7", "6", "5", "4", "3", "2", "1"]
  expect not tab.has_text(css("tbody"), "inside…")
}

fn note_in(tab: BrowserTab) -> List<Text> { tab.texts(css(".launcher footer small")) }

test "the note beside the button describes the speed, or says why no beacon can be sent" {
  set_time_limit(120s)
  tab = open_game()
  for (speeds, note) in [
    ([4, 8], "Slow passes reveal and confuse."),
    ([9, 13], "Brisk passes bend well."),
    ([14, 20], "Fast passes give simple hints."),
  ] {
    for speed in speeds {
      tab.type("Speed", "{speed}")
      expect note_in(tab) == [note]
    }
  }

  for bearing in 1..=8 { send(tab, bearing, 0, 20) }
  expect note_in(tab) == ["That was your last beacon."]
  blow_dust_anyway(tab)
  expect note_in(tab) == ["Aim anywhere to see the true path."]
}
