import test_tabs { BrowserTab, css }
import ../deep_77 { open_deep_77 }
import ../helpers { chosen_pass_in }

with test_tabs

fn rows_of(tab: BrowserTab) -> Text { tab.texts(css(".pass-number")).join(" ") }

test "the log sorts by fit either way, and setting a pass aside moves no row" {
  set_time_limit(120s)
  tab = open_deep_77()
  tab.click("Fit")
  expect rows_of(tab) == "1 2 3 6 5 4"
  expect tab.texts(css(".fit")) == ["0%", "35%", "64%", "64%", "89%", "100%"]
  expect tab.texts(css(".fit.matched")) == ["100%"]
  tab.click("Set aside beacon 2")
  expect tab.texts(css(".set-aside .pass-number")) == ["2"]
  expect rows_of(tab) == "1 2 3 6 5 4" and chosen_pass_in(tab) == ["6"]
  tab.click("Fit")
  expect rows_of(tab) == "4 5 3 6 2 1"
}
