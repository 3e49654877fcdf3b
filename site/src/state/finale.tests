import test_tabs { css, role, wait }
import ../helpers {
  blow_dust_anyway, color_at, gold, open_game, pixel_of, place, point_at, press_at, release_at,
  send,
}

with test_tabs

test "the right guess earns three stars, and the dust gives way to the planet and the true path" {
  tab = open_game()
  send(tab, 270, 0, 16)
  send(tab, 0, 10, 10)
  wait(2s)
  place(tab, -50.0, 20.0, 6)
  expect tab.texts(css(".gauge")) == ["100% fit 2 of 2 matched"]
  tab.type("From", "90")
  tab.click("Blow the dust away")
  wait(4s)
  expect tab.is_visible(role(:img, "3 of 3 stars")) and tab.is_visible("Exactly right")
  expect tab.texts(css(".verdict li")) == ["Mass 6 at C10 found exactly"]
  expect color_at(tab, -50.0, 20.0).a == 255
  expect color_at(tab, 50.0, 20.0).a == 0
  expect color_at(tab, -28.6, 33.5) == gold
}

test "a guess that doesn't fit is questioned, and is final once the dust has gone" {
  tab = open_game()
  send(tab, 270, 0, 16)
  send(tab, 270, 22, 16)
  wait(6s)
  place(tab, -50.0, 20.0, 5)

  // The lost beacon matches, and the other misses by 4.56 units, which scores 72.
  expect tab.texts(css(".gauge")) == ["86% fit 1 of 2 matched"]
  tab.click("Blow the dust away")
  expect tab.is_visible(
    "The evidence doesn't back your trial masses yet, and your guess will be final."
  )
  tab.click("Keep looking")
  expect tab.count(css(".verdict")) == 0

  place(tab, 30.0, 30.0, 1)
  blow_dust_anyway(tab)
  wait(4s)
  press_at(tab, 30.0, 30.0)
  release_at(tab, 90.0, 90.0)
  expect tab.texts(css(".verdict li")) == ["Mass 6 at C10 you had 5 at C10", "1 stray trial mass"]
  expect tab.is_visible(role(:img, "1 of 3 stars")) and tab.is_disabled("Send beacon")
}

test "with reduced motion the dust goes at once, and beacons still inside are logged" {
  tab = open_game()
  tab.set_reduced_motion(true)
  tab.click("Send beacon")
  blow_dust_anyway(tab)
  expect tab.texts(css("td .seen")) == ["105.5°", "10.7° R", "12.3", "15.6"]
  expect tab.texts(css(".verdict li")) == ["Mass 6 at C10 missed"]
  expect color_at(tab, 50.0, -50.0).a == 0
}

test "the true paths come from the planets, and not from a wrong guess" {
  tab = open_game()
  send(tab, 0, 10, 10)
  place(tab, 0.0, -30.0, 5)
  blow_dust_anyway(tab)
  wait(4s)
  expect color_at(tab, -28.6, 33.5) == gold
}

test "a guess that shows a 100% fit in the middle of a drag is the one that's judged" {
  tab = open_game()
  send(tab, 270, 0, 16)
  send(tab, 0, 10, 10)
  wait(2s)
  place(tab, 0.0, -30.0, 6)
  press_at(tab, 0.0, -30.0)
  point_at(tab, -50.0, 20.0)
  expect tab.is_visible("100% fit")
  tab.press_in("Blow the dust away", "enter")
  expect tab.texts(css(".verdict li")) == ["Mass 6 at C10 found exactly"]
}

test "a mass in hand is put down before the guess is questioned or judged" {
  set_time_limit(120s)
  (x, y, is_questioned, line) = each(
    (-46.0, 22.0, false, "Mass 6 at C10 found exactly"),
    (-41.0, 20.0, true, "Mass 6 at C10 you had 6 at D10"),
    (90.0, 90.0, true, "Mass 6 at C10 missed"),
  )

  tab = open_game()
  send(tab, 270, 0, 16)
  send(tab, 0, 10, 10)
  wait(2s)
  place(tab, -50.0, 20.0, 6)
  (from, to) = (pixel_of(tab, -50.0, 20.0), pixel_of(tab, x, y))
  tab.finger_down(css("canvas"), from.0, from.1)
  tab.finger_move(css("canvas"), to.0, to.1)
  tab.click("Blow the dust away")
  expect tab.is_visible("Blow it away") == is_questioned
  if is_questioned { tab.click("Blow it away") }
  tab.finger_up()
  expect tab.texts(css(".verdict li")) == [line]
}
