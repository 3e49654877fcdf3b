import json
import test_tabs { BrowserTab, css, wait }
import ../helpers {
  blow_dust_anyway, chosen_pass_in, cloud_name, launches_of, load, open_game, pick_level, place,
  point_at, press_at, save_of, send, trials_of,
}

with test_tabs

test "leaving a survey that's under way needs a yes, and leaves nothing of it behind" {
  tab = open_game()
  tab.click("Add mass")
  tab.click("Send beacon")
  pick_level(tab, "3 to 5 planets, 24 beacons")
  tab.click("Stay")
  expect cloud_name(tab) == "First light no. 3 1 planet" and tab.is_visible("7 beacons left")

  pick_level(tab, "Deep dust")
  tab.click("Leave")
  wait(1s)
  expect cloud_name(tab).starts_with("Deep dust") and tab.is_visible("24 beacons left")
  expect trials_of(tab).is_empty() and tab.is_disabled("Undo") and tab.count(css(".sent")) == 0
}

test "a reload keeps the evidence and the trial masses, even with a beacon still inside" {
  tab = open_game()
  tab.click("Add mass")
  tab.click("Mass 7")
  tab.click("Send beacon")
  tab.reload()
  expect trials_of(tab) == ["7 at H8"] and tab.is_visible("7 beacons left")
  expect tab.texts(css("td .seen")) == ["105.5°", "10.7° R", "12.3", "15.6"]
}

test "a reload keeps the masses, goes back to the last beacon and its aim, and clears Undo" {
  tab = open_game()
  send(tab, 270, 0, 16)
  send(tab, 0, 10, 10)
  wait(2s)
  tab.click("Beacon 1")
  tab.type("From", "45")
  place(tab, 0.0, 0.0, 3)
  expect chosen_pass_in(tab) == ["1"] and tab.is_enabled("Undo")
  tab.reload()
  expect tab.texts(css(".dial b")) == ["0°", "10° R", "10 km/s"]
  expect tab.is_visible("Change the aim to send another.")
  expect chosen_pass_in(tab) == ["2"] and trials_of(tab) == ["3 at H8"] and tab.is_disabled("Undo")
}

test "a drag ends when another tab changes the survey" {
  (one, other) = (open_game(), open_game())
  press_at(one, -100.0, 0.0)
  point_at(one, 0.0, 100.0)
  expect one.value("From") == "180"
  other.click("Add mass")
  point_at(one, 100.0, 0.0)
  expect one.value("From") == "270" and trials_of(one) == ["5 at H8"]
}

test "two tabs work on one survey" {
  (one, other) = (open_game(), open_game())
  one.click("Send beacon")
  other.click("Add mass")
  wait(2s)
  for tab in [one, other] {
    expect trials_of(tab) == ["5 at H8"] and tab.is_visible("7 beacons left")
  }
}

test "a save that can't be read gives the first cloud" {
  tab = open_game()
  tab.store(:local, "survey", `{"id":{"level":"twins","number":4}}`)
  tab.reload()
  expect cloud_name(tab) == "Twins no. 4 2 planets"
  tab.store(:local, "survey", `{"id":{"level":"twins","number":-4}}`)
  tab.reload()
  expect cloud_name(tab) == "First light no. 3 1 planet"
}

test "a save with eight trial masses opens with the first six, and all of its evidence" {
  tab = open_game()
  trials = List.filled_by(8, x => `{"mass":2,"site":{"y":0,"x":` + "{x}}}").join(",")
  evidence = `"id":{"level":"spark","number":3},"launches":[{"bearing":270,"angle":0,"speed":16}]`
  tab.store(:local, "survey", "\{{evidence},\"trials\":[{trials}]}")
  if each(false, true) { tab.reload() }
  expect trials_of(tab) == ["2 at H8", "2 at I8", "2 at J8", "2 at K8", "2 at L8", "2 at M8"]
  expect tab.is_disabled("Add mass")
  expect tab.texts(css("td .seen")) == ["105.5°", "10.7° R", "12.3", "15.6"]
}

// These are all the ways in which the page comes to ask before it does something for good.
type Question = blow_dust | pick_level | follow_link

fn raise(tab: BrowserTab, question: Question) {
  match question {
    :blow_dust => tab.click("Blow the dust away")
    :follow_link => tab.visit("/?cloud=nursery-1")
    :pick_level => pick_level(tab, "Nursery")
  }
}

test "a question about one cloud is withdrawn when another tab opens the next" {
  set_time_limit(120s)
  tab = open_game()
  tab.click("Send beacon")
  raise(tab, each(Question.all))
  expect tab.count(css("dialog")) == 1
  open_game(address: "/?cloud=twins-4").click("Leave")
  expect cloud_name(tab) == "Twins no. 4 2 planets" and tab.count(css("dialog")) == 0
  expect tab.address() == "/"
}

const twins_4 = CloudId { level: :twins, number: 4 }
const three_launches = launches_of([(0, 0, 16), (1, 0, 16), (2, 0, 16)])

test "a tab that was asleep carries on from the newest survey" {
  tab = open_game()
  tab.hide()
  load(tab, save_of(twins_4, launches: three_launches), is_heard: false)
  tab.show()
  tab.click("Add mass")
  tab.reload()
  expect cloud_name(tab) == "Twins no. 4 2 planets"
  expect tab.is_visible("9 beacons left") and trials_of(tab) == ["5 at H8"]
}

type Move = send_beacon | add_mass | pick_level | blow_dust

test "no move saves over work that the tab hasn't heard of" {
  set_time_limit(240s)
  (cloud, left) = each((twins_4, 9), (CloudId { level: :spark, number: 3 }, 5))
  (tab, unheard) = (open_game(), save_of(cloud, launches: three_launches))
  load(tab, unheard, is_heard: false)
  match each(Move.all) {
    :send_beacon => tab.click("Send beacon")
    :add_mass => tab.click("Add mass")
    :pick_level => pick_level(tab, "Nursery")
    :blow_dust => blow_dust_anyway(tab)
  }

  expect tab.texts(css(".supply")) == ["{left} beacons left"] and tab.count(css(".verdict")) == 0
  expect tab.stored(:local, "survey") == json.encode(unheard)
}

test "work that there's no room to save stays on the page, and is saved once there is" {
  tab = open_game()
  tab.click("Send beacon")
  tab.set_storage_full(true)
  tab.click("Add mass")
  tab.hide()
  tab.show()
  tab.click("Add mass")
  tab.set_storage_full(false)
  tab.click("Mass 3")
  tab.reload()
  expect trials_of(tab) == ["3 at H7", "5 at H8"] and tab.is_visible("7 beacons left")
}

test "looking at another tab for a moment changes nothing" {
  tab = open_game()
  tab.click("Add mass")
  tab.click("Send beacon")
  tab.type("From", "10")
  tab.hide()
  tab.show()
  expect tab.value("From") == "10" and tab.is_enabled("Undo")
  expect tab.has_text(css("tbody"), "inside…")
}
