import json
import test_tabs { BrowserTab, css, wait }
import ../helpers {
  blow_dust_anyway, cloud_name, color_at, launches_of, layout_of, load, open_game, place, save_of,
  send, solve_first_cloud, trials_of,
}
import ../rules/cloud { CloudId }
import ../rules/notebook { Notebook }

with test_tabs

test "a link opens its cloud, and can be copied again" {
  tab = open_game(address: "/?cloud=twins-4")
  expect cloud_name(tab) == "Twins no. 4 2 planets" and tab.address() == "/"
  tab.click("Copy a link to this cloud")
  expect tab.copied() is some(link) and link.ends_with("/?cloud=twins-4")
}

test "a link gives the same planets in the browser as in the rules' own tests" {
  tab = open_game(address: "/?cloud=deep-546")
  blow_dust_anyway(tab)
  wait(4s)
  expect tab.texts(css(".verdict li :first-child")).sorted()
    == ["Mass 1 at E10", "Mass 2 at G1", "Mass 4 at L13"]
  for (x, y) in [(-30.0, 20.0), (-10.0, -70.0), (40.0, 50.0)] {
    expect color_at(tab, x, y).a == 255
  }
}

test "a link never wipes a survey without asking" {
  tab = open_game()
  tab.click("Send beacon")
  tab.visit("/?cloud=spark-3")
  tab.visit("/?cloud=nonsense")
  expect tab.is_visible("That link doesn't name a cloud.")
  tab.visit("/?cloud=twins-4")
  tab.click("Stay")
  expect tab.is_visible("7 beacons left")
  tab.visit("/?cloud=twins-4")
  tab.click("Leave")
  expect tab.is_visible("12 beacons left")
}

fn expect_fresh(tab: BrowserTab, beacons: Int) {
  expect tab.texts(css(".supply")) == ["{beacons} beacons left"] and trials_of(tab).is_empty()
  expect tab.count(css(".sent, .verdict, dialog")) == 0 and tab.is_enabled("Send beacon")
  expect color_at(tab, 50.0, 20.0).a == 255
}

test "a cloud's own link keeps its survey while the dust is there, and then starts afresh" {
  set_time_limit(120s)
  tab = open_game(address: "/?cloud=deep-77")
  send(tab, 270, 0, 18)
  place(tab, 0.0, 0.0, 5)
  tab.visit("/?cloud=deep-77")
  expect tab.count(css(".sent")) == 1 and trials_of(tab) == ["5 at H8"]
  expect tab.count(css("dialog")) == 0

  blow_dust_anyway(tab)
  tab.reload()
  other = open_game()
  for shown in [tab, other] { expect shown.is_visible("The dust kept its secret") }

  tab.visit("/?cloud=deep-77")
  for shown in [tab, other] { expect_fresh(shown, 24) }
}

test "a solved cloud can be played again by its link, and is still counted once" {
  set_time_limit(120s)
  tab = open_game()
  solve_first_cloud(tab)
  tab.visit("/?cloud=spark-3")
  expect_fresh(tab, 8)
  tab.click("New cloud")
  expect tab.texts(css(".level .earned")) == ["★ 1 solved"]
  tab.click("Cancel")

  solve_first_cloud(tab)
  expect tab.is_visible("Exactly right")
  tab.click("New cloud")
  expect tab.texts(css(".level .earned")) == ["★ 1 solved"]
}

test "a cloud's own link calls off a gale that's blowing in another tab" {
  set_time_limit(120s)
  tab = open_game()
  tab.click("Send beacon")
  blow_dust_anyway(tab)
  wait(1s)
  expect tab.is_visible(css(".verdict")) and color_at(tab, 50.0, 20.0).a < 255
  other = open_game(address: "/?cloud=spark-3")
  expect_fresh(tab, 8)
  wait(4s)
  for shown in [tab, other] { expect_fresh(shown, 8) }
}

fn expect_survey(tab: BrowserTab, wanted: Notebook) {
  expect tab.stored(:local, "survey") == json.encode(wanted)
  expect cloud_name(tab).starts_with("{wanted.id.level.title} no. {wanted.id.number} ")
  expect tab.count(css(".sent")) == wanted.launches.size
  expect tab.is_visible(css(".verdict")) == wanted.is_revealed
  expect tab.is_visible("4 at I10") == (not wanted.trials.is_empty() and not wanted.is_revealed)
}

test "from any survey, a link leads to its cloud with the dust there, and a reload keeps it all" {
  set_time_limit(480s)
  (here, elsewhere) = (CloudId { level: :twins, number: 4 }, CloudId { level: :twins, number: 5 })
  (has_pass, is_revealed, linked) = (each(false, true), each(false, true), each(here, elsewhere))
  (tab, other) = (open_game(), open_game())
  for has_mass in [false, true] {
    before = save_of(
      here,
      launches: if has_pass { launches_of([(90, 0, 18)]) } else { [] },
      guess: if has_mass { layout_of([(1, 2, 4)]) } else { layout_of([]) },
      is_revealed: is_revealed,
    )

    load(tab, before)
    tab.reload()
    for shown in [tab, other] { expect_survey(shown, before) }

    // Only evidence about another cloud is asked about, and only while its dust is there.
    tab.visit("/?cloud={linked.code()}")
    is_asked = linked != here and has_pass and not is_revealed
    expect tab.is_visible("Leave this cloud?") == is_asked
      and tab.is_visible(css("dialog")) == is_asked
    if is_asked {
      expect_survey(other, before)
      tab.click("Leave")
    }

    after = if linked == here and not is_revealed { before } else { save_of(linked) }
    for shown in [tab, other] { expect_survey(shown, after) }
    expect tab.address() == "/"
  }
}

test "a link that was opened twice can't wipe the evidence gathered in its cloud since" {
  set_time_limit(120s)
  forgotten = open_game()
  forgotten.click("Send beacon")
  forgotten.visit("/?cloud=twins-4")
  expect forgotten.is_visible("Leave")
  playing = open_game(address: "/?cloud=twins-4")
  playing.click("Leave")
  playing.click("Send beacon")
  if forgotten.is_visible("Leave") { forgotten.click("Leave") }
  expect playing.texts(css(".supply")) == ["11 beacons left"]
}
