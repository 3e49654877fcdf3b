import test_tabs { css }
import ../helpers {
  blow_dust_anyway, cloud_name, color_at, load, open_game, place, save_of, solve_first_cloud,
}

with test_tabs

test "each level is offered with its planets and its beacons" {
  tab = open_game()
  tab.click("New cloud")
  expect tab.texts(css(".level b")) == ["First light", "Twins", "Nursery", "Deep dust"]
  expect tab.texts(css(".level small")) == [
    "1 planet, 8 beacons",
    "2 planets, 12 beacons",
    "3 planets, 18 beacons",
    "3 to 5 planets, 24 beacons",
  ]
  tab.click(css(".level", showing: "Nursery"))
  expect cloud_name(tab).starts_with("Nursery") and tab.is_visible("18 beacons left")
}

test "a perfect survey leads to the next level, with its dust whole" {
  tab = open_game()
  solve_first_cloud(tab)
  tab.click("Next cloud: Twins")
  expect cloud_name(tab).ends_with("2 planets") and tab.count(css(".verdict")) == 0
  expect color_at(tab, 50.0, 20.0).a == 255
  blow_dust_anyway(tab)
  expect tab.is_visible("Next cloud: Twins")
}

test "a perfect survey of the last level leads to another at that level" {
  tab = open_game(address: "/?cloud=deep-1")
  for (x, y, mass) in [(20.0, -20.0, 7), (30.0, 60.0, 2), (0.0, -60.0, 2)] {
    place(tab, x, y, mass)
  }

  blow_dust_anyway(tab)
  expect tab.is_visible("Exactly right") and tab.is_visible("Next cloud: Deep dust")
}

test "a near miss earns two stars, and neither counts as solved nor leads to the next level" {
  tab = open_game()
  place(tab, -40.0, 20.0, 6)
  blow_dust_anyway(tab)
  expect tab.is_visible("Very close") and tab.count(css(".stars .earned")) == 2
  expect tab.is_visible("Next cloud: First light")
  tab.click("New cloud")
  expect tab.count(css(".level")) == 4 and tab.count(css(".level .earned")) == 0
}

test "a solved cloud stays solved, and is counted once" {
  tab = open_game()
  solve_first_cloud(tab)
  tab.reload()
  expect tab.is_visible("Exactly right")
  tab.click("New cloud")
  expect tab.texts(css(".level .earned")) == ["★ 1 solved"]
}

test "a cloud counts as solved, even if saving it finds newer work that takes its place" {
  tab = open_game()
  place(tab, -50.0, 20.0, 6)
  load(tab, save_of(CloudId { level: :twins, number: 4 }), is_heard: false)
  blow_dust_anyway(tab)
  expect cloud_name(tab) == "Twins no. 4 2 planets"
  tab.click("New cloud")
  expect tab.texts(css(".level-spark .earned")) == ["★ 1 solved"]
}
