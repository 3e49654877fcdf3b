import json
import test_tabs { BrowserTab, css, wait }
import ../helpers {
  blow_dust_anyway, chosen_pass_in, cloud_name, color_at, launches_of, layout_of, load, open_game,
  pick_level, place, point_at, press_at, save_of, send, solve_first_cloud, trials_of,
}

with test_tabs

test "leaving a survey that's under way needs a yes, and leaves nothing of it behind" {
  tab = open_game()
  tab.click("Add mass")
  tab.click("Send beacon")
  pick_level(tab, "3 to 5 planets, 24 beacons")
  tab.click("Stay")
  expect cloud_name(tab) == "First light no. 3 1 planet" and tab.is_visible("7 beacons left")

  pick_level(tab, "Deep dust")
  tab.click("Leave")
  wait(1s)
  expect cloud_name(tab).starts_with("Deep dust") and tab.is_visible("24 beacons left")
  expect trials_of(tab).is_empty() and tab.is_disabled("Undo") and tab.count(css(".sent")) == 0
}

test "a reload keeps the evidence and the trial masses, even with a beacon still inside" {
  tab = open_game()
  tab.click("Add mass")
  tab.click("Mass 7")
  tab.click("Send beacon")
  tab.reload()
  expect trials_of(tab) == ["7 at H8"] and tab.is_visible("7 beacons left")
  expect tab.texts(css("td .seen")) == ["105.5°", "10.7° R", "12.3", "15.6"]
}

test "a reload keeps the masses, goes back to the last beacon and its aim, and clears Undo" {
  tab = open_game()
  send(tab, 270, 0, 16)
  send(tab, 0, 10, 10)
  wait(2s)
  tab.click("Beacon 1")
  tab.type("From", "45")
  place(tab, 0.0, 0.0, 3)
  expect chosen_pass_in(tab) == ["1"] and tab.is_enabled("Undo")
  tab.reload()
  expect tab.texts(css(".dial b")) == ["0°", "10° R", "10 km/s"]
  expect tab.is_visible("Change the aim to send another.")
  expect chosen_pass_in(tab) == ["2"] and trials_of(tab) == ["3 at H8"] and tab.is_disabled("Undo")
}

test "a drag ends when another tab changes the survey" {
  (one, other) = (open_game(), open_game())
  press_at(one, -100.0, 0.0)
  point_at(one, 0.0, 100.0)
  expect one.value("From") == "180"
  other.click("Add mass")
  point_at(one, 100.0, 0.0)
  expect one.value("From") == "270" and trials_of(one) == ["5 at H8"]
}

test "two tabs work on one survey" {
  (one, other) = (open_game(), open_game())
  one.click("Send beacon")
  other.click("Add mass")
  wait(2s)
  for tab in [one, other] {
    expect trials_of(tab) == ["5 at H8"] and tab.is_visible("7 beacons left")
  }
}

test "a save that can't be read gives the first cloud" {
  tab = open_game()
  tab.store(:local, "survey", `{"id":{"level":"twins","number":4}}`)
  tab.reload()
  expect cloud_name(tab) == "Twins no. 4 2 planets"
  tab.store(:local, "survey", `{"id":{"level":"twins","number":-4}}`)
  tab.reload()
  expect cloud_name(tab) == "First light no. 3 1 planet"
}

test "a save with eight trial masses opens with the first six, and all of its evidence" {
  tab = open_game()
  trials = List.filled_by(8, x => `{"mass":2,"site":{"y":0,"x":` + "{x}}}").join(",")
  evidence = `"id":{"level":"spark","number":3},"launches":[{"bearing":270,"angle":0,"speed":16}]`
  tab.store(:local, "survey", "\{{evidence},\"trials\":[{trials}]}")
  if each(false, true) { tab.reload() }
  expect trials_of(tab) == ["2 at H8", "2 at I8", "2 at J8", "2 at K8", "2 at L8", "2 at M8"]
  expect tab.is_disabled("Add mass")
  expect tab.texts(css("td .seen")) == ["105.5°", "10.7° R", "12.3", "15.6"]
}

test "a link opens its cloud, and can be copied again" {
  tab = open_game(address: "/?cloud=twins-4")
  expect cloud_name(tab) == "Twins no. 4 2 planets" and tab.address() == "/"
  tab.click("Copy a link to this cloud")
  expect tab.copied() is some(link) and link.ends_with("/?cloud=twins-4")
}

test "a link gives the same planets in the browser as in the rules' own tests" {
  tab = open_game(address: "/?cloud=deep-546")
  blow_dust_anyway(tab)
  wait(4s)
  expect tab.texts(css(".verdict li :first-child")).sorted()
    == ["Mass 1 at E10", "Mass 2 at G1", "Mass 4 at L13"]
  for (x, y) in [(-30.0, 20.0), (-10.0, -70.0), (40.0, 50.0)] {
    expect color_at(tab, x, y).a == 255
  }
}

test "a link never wipes a survey without asking" {
  tab = open_game()
  tab.click("Send beacon")
  tab.visit("/?cloud=spark-3")
  tab.visit("/?cloud=nonsense")
  expect tab.is_visible("That link doesn't name a cloud.")
  tab.visit("/?cloud=twins-4")
  tab.click("Stay")
  expect tab.is_visible("7 beacons left")
  tab.visit("/?cloud=twins-4")
  tab.click("Leave")
  expect tab.is_visible("12 beacons left")
}

fn expect_fresh(tab: BrowserTab, beacons: Int) {
  expect tab.texts(css(".supply")) == ["{beacons} beacons left"] and trials_of(tab).is_empty()
  expect tab.count(css(".sent, .verdict, dialog")) == 0 and tab.is_enabled("Send beacon")
  expect color_at(tab, 50.0, 20.0).a == 255
}

test "a cloud's own link keeps its survey while the dust is there, and then starts afresh" {
  set_time_limit(120s)
  tab = open_game(address: "/?cloud=deep-77")
  send(tab, 270, 0, 18)
  place(tab, 0.0, 0.0, 5)
  tab.visit("/?cloud=deep-77")
  expect tab.count(css(".sent")) == 1 and trials_of(tab) == ["5 at H8"]
  expect tab.count(css("dialog")) == 0

  blow_dust_anyway(tab)
  tab.reload()
  other = open_game()
  for shown in [tab, other] { expect shown.is_visible("The dust kept its secret") }

  tab.visit("/?cloud=deep-77")
  for shown in [tab, other] { expect_fresh(shown, 24) }
}

test "a solved cloud can be played again by its link, and is still counted once" {
  set_time_limit(120s)
  tab = open_game()
  solve_first_cloud(tab)
  tab.visit("/?cloud=spark-3")
  expect_fresh(tab, 8)
  tab.click("New cloud")
  expect tab.texts(css(".level .earned")) == ["★ 1 solved"]
  tab.click("Cancel")

  solve_first_cloud(tab)
  expect tab.is_visible("Exactly right")
  tab.click("New cloud")
  expect tab.texts(css(".level .earned")) == ["★ 1 solved"]
}

test "a cloud's own link calls off a gale that's blowing in another tab" {
  set_time_limit(120s)
  tab = open_game()
  tab.click("Send beacon")
  blow_dust_anyway(tab)
  wait(1s)
  expect tab.is_visible(css(".verdict")) and color_at(tab, 50.0, 20.0).a < 255
  other = open_game(address: "/?cloud=spark-3")
  expect_fresh(tab, 8)
  wait(4s)
  for shown in [tab, other] { expect_fresh(shown, 8) }
}

fn expect_survey(tab: BrowserTab, wanted: Notebook) {
  expect tab.stored(:local, "survey") == json.encode(wanted)
  expect cloud_name(tab).starts_with("{wanted.id.level.title} no. {wanted.id.number} ")
  expect tab.count(css(".sent")) == wanted.launches.size
  expect tab.is_visible(css(".verdict")) == wanted.is_revealed
  expect tab.is_visible("4 at I10") == (not wanted.trials.is_empty() and not wanted.is_revealed)
}

test "from any survey, a link leads to its cloud with the dust there, and a reload keeps it all" {
  set_time_limit(480s)
  (here, elsewhere) = (CloudId { level: :twins, number: 4 }, CloudId { level: :twins, number: 5 })
  (has_pass, is_revealed, linked) = (each(false, true), each(false, true), each(here, elsewhere))
  (tab, other) = (open_game(), open_game())
  for has_mass in [false, true] {
    before = save_of(
      here,
      launches: if has_pass { launches_of([(90, 0, 18)]) } else { [] },
      guess: if has_mass { layout_of([(1, 2, 4)]) } else { layout_of([]) },
      is_revealed: is_revealed,
    )

    load(tab, before)
    tab.reload()
    for shown in [tab, other] { expect_survey(shown, before) }

    // Only evidence about another cloud is asked about, and only while its dust is there.
    tab.visit("/?cloud={linked.code()}")
    is_asked = linked != here and has_pass and not is_revealed
    expect tab.is_visible("Leave this cloud?") == is_asked
      and tab.is_visible(css("dialog")) == is_asked
    if is_asked {
      expect_survey(other, before)
      tab.click("Leave")
    }

    after = if linked == here and not is_revealed { before } else { save_of(linked) }
    for shown in [tab, other] { expect_survey(shown, after) }
    expect tab.address() == "/"
  }
}

// These are all the ways in which the page comes to ask before it does something for good.
type Question = blow_dust | pick_level | follow_link

fn raise(tab: BrowserTab, question: Question) {
  match question {
    :blow_dust => tab.click("Blow the dust away")
    :follow_link => tab.visit("/?cloud=nursery-1")
    :pick_level => pick_level(tab, "Nursery")
  }
}

test "a question about one cloud is withdrawn when another tab opens the next" {
  set_time_limit(120s)
  tab = open_game()
  tab.click("Send beacon")
  raise(tab, each(Question.all))
  expect tab.count(css("dialog")) == 1
  open_game(address: "/?cloud=twins-4").click("Leave")
  expect cloud_name(tab) == "Twins no. 4 2 planets" and tab.count(css("dialog")) == 0
  expect tab.address() == "/"
}

test "a link that was opened twice can't wipe the evidence gathered in its cloud since" {
  set_time_limit(120s)
  forgotten = open_game()
  forgotten.click("Send beacon")
  forgotten.visit("/?cloud=twins-4")
  expect forgotten.is_visible("Leave")
  playing = open_game(address: "/?cloud=twins-4")
  playing.click("Leave")
  playing.click("Send beacon")
  if forgotten.is_visible("Leave") { forgotten.click("Leave") }
  expect playing.texts(css(".supply")) == ["11 beacons left"]
}

const twins_4 = CloudId { level: :twins, number: 4 }
const three_launches = launches_of([(0, 0, 16), (1, 0, 16), (2, 0, 16)])

test "a tab that was asleep carries on from the newest survey" {
  tab = open_game()
  tab.hide()
  load(tab, save_of(twins_4, launches: three_launches), is_heard: false)
  tab.show()
  tab.click("Add mass")
  tab.reload()
  expect cloud_name(tab) == "Twins no. 4 2 planets"
  expect tab.is_visible("9 beacons left") and trials_of(tab) == ["5 at H8"]
}

type Move = send_beacon | add_mass | pick_level | blow_dust

test "no move saves over work that the tab hasn't heard of" {
  set_time_limit(240s)
  (cloud, left) = each((twins_4, 9), (CloudId { level: :spark, number: 3 }, 5))
  (tab, unheard) = (open_game(), save_of(cloud, launches: three_launches))
  load(tab, unheard, is_heard: false)
  match each(Move.all) {
    :send_beacon => tab.click("Send beacon")
    :add_mass => tab.click("Add mass")
    :pick_level => pick_level(tab, "Nursery")
    :blow_dust => blow_dust_anyway(tab)
  }

  expect tab.texts(css(".supply")) == ["{left} beacons left"] and tab.count(css(".verdict")) == 0
  expect tab.stored(:local, "survey") == json.encode(unheard)
}

test "work that there's no room to save stays on the page, and is saved once there is" {
  tab = open_game()
  tab.click("Send beacon")
  tab.set_storage_full(true)
  tab.click("Add mass")
  tab.hide()
  tab.show()
  tab.click("Add mass")
  tab.set_storage_full(false)
  tab.click("Mass 3")
  tab.reload()
  expect trials_of(tab) == ["3 at H7", "5 at H8"] and tab.is_visible("7 beacons left")
}

test "looking at another tab for a moment changes nothing" {
  tab = open_game()
  tab.click("Add mass")
  tab.click("Send beacon")
  tab.type("From", "10")
  tab.hide()
  tab.show()
  expect tab.value("From") == "10" and tab.is_enabled("Undo")
  expect tab.has_text(css("tbody"), "inside…")
}
