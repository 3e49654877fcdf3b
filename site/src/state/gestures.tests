import test_tabs { BrowserTab, css, wait }
import ../helpers {
  blow_dust_anyway, blue, color_at, green, open_game, pick_level, pixel_of, place, point_at,
  press_at, release_at, send, trials_of,
}

with test_tabs

test "the launcher is dragged round the rim, and aimed by its arrow" {
  tab = open_game()
  press_at(tab, -100.0, 0.0)
  release_at(tab, 0.0, 110.0)
  expect tab.texts(css(".dial b")) == ["180°", "0°", "16 km/s"]
  press_at(tab, 0.0, 72.8)
  release_at(tab, 14.0, 86.0)
  expect tab.texts(css(".dial b")) == ["180°", "45° R", "10 km/s"]
  expect trials_of(tab).is_empty()
}

test "predictions follow a mass while it's dragged, and match when it's right" {
  tab = open_game()
  send(tab, 0, 10, 10)
  wait(3s)
  place(tab, 0.0, -30.0, 5)
  expect tab.texts(css("td .predicted :last-child")) == ["150.9°", "38.1° L", "19.1", "9.7"]

  // This is the outer edge of the ring round the predicted exit.
  expect color_at(tab, 49.65, 89.2) == blue

  tab.click("Mass 6")
  press_at(tab, 0.0, -30.0)
  point_at(tab, -48.5, 21.0)
  expect tab.texts(css(".fit")) == ["100%"]
  tab.pointer_up()
  expect trials_of(tab) == ["6 at C10"]

  // The real beacon was here on day 13.
  expect color_at(tab, -28.6, 33.5) == green
}

test "a mass that's dropped on another lands beside it, and one dragged outside is gone" {
  tab = open_game()
  place(tab, 0.0, 0.0, 2)
  place(tab, 40.0, 0.0, 7)
  press_at(tab, 40.0, 0.0)
  release_at(tab, 1.0, 0.0)
  expect trials_of(tab) == ["2 at H8", "7 at I8"]
  press_at(tab, 0.0, 0.0)
  release_at(tab, 90.0, 90.0)
  expect trials_of(tab) == ["7 at I8"]
}

test "a second finger is ignored, and an interrupted drag changes nothing" {
  tab = open_game()
  place(tab, 0.0, 0.0, 2)
  (x, y) = pixel_of(tab, each(0.0, -100.0), 0.0)
  tab.finger_down(css("canvas"), x, y)
  tab.finger_move(css("canvas"), x + 90.0, y + 90.0)
  tab.finger_down(css("canvas"), x + 170.0, y - 60.0, finger: 2)
  tab.finger_up(finger: 2)
  tab.cancel_touch()
  expect trials_of(tab) == ["2 at H8"]
  expect tab.value("From") == "270"
  expect color_at(tab, -1.8, 0.0) == blue
}

test "a second finger can't move what the first one holds" {
  tab = open_game()
  place(tab, 0.0, 0.0, 2)
  (x, y) = pixel_of(tab, 0.0, 0.0)
  tab.finger_down(css("canvas"), x, y)
  tab.finger_down(css("canvas"), x + 170.0, y - 60.0, finger: 2)
  tab.finger_move(css("canvas"), x + 90.0, y + 90.0, finger: 2)
  tab.finger_up()
  expect trials_of(tab) == ["2 at H8"]
}

test "pressing an exit's number chooses its pass" {
  tab = open_game()
  send(tab, 270, 0, 16)
  send(tab, 0, 10, 10)
  wait(2s)
  expect tab.attribute("Beacon 2", "aria-pressed") == "true"
  press_at(tab, 105.0, 28.0)
  expect tab.attribute("Beacon 1", "aria-pressed") == "true"
  expect tab.value("From") == "0"
}

test "on a small phone, a press in the middle of a mass takes it and not its neighbor" {
  tab = open_game()
  tab.click("Add mass")
  tab.click("Add mass")
  tab.click("5 at H8")
  tab.resize(640, 360)

  // The canvas is 256 by 360, and a step of the grid is 8.6 pixels.
  tab.point_at(css("canvas"), 128.0, 180.0 - 8.6)
  tab.pointer_down()
  expect tab.attribute("5 at H7", "aria-pressed") == "true"
}

test "a double click on a level opens its cloud, and does nothing in it" {
  tab = open_game()
  tab.click("New cloud")
  tab.double_click(css(".level", showing: "Nursery"))
  expect tab.is_visible("18 beacons left") and trials_of(tab).is_empty()
  expect tab.is_disabled("Undo") and tab.texts(css(".dial b")) == ["270°", "0°", "16 km/s"]
}

type Dialog = cloud_picker | leaving_question | dust_question | help

// Opens a dialog, and returns one of its buttons.
fn button_over_cloud(tab: BrowserTab, dialog: Dialog) -> Text {
  match dialog {
    :cloud_picker => {
      tab.click("New cloud")
      css(".level", showing: each("First light", "Twins"))
    }
    :leaving_question => {
      tab.click("Send beacon")
      pick_level(tab, "Twins")
      "Stay"
    }
    :dust_question => {
      tab.click("Blow the dust away")
      "Keep looking"
    }
    :help => {
      tab.click("How to play")
      "Got it"
    }
  }
}

test "the rest of a double click or tap in any dialog never reaches the cloud, and a later press does" {
  set_time_limit(240s)
  tab = open_game()

  // In a window this large, the cloud lies under every dialog's buttons.
  tab.resize(1900, 1400)
  button = button_over_cloud(tab, each(Dialog.all))
  (box, canvas) = (tab.bounding_box(button), tab.bounding_box(css("canvas")))
  x = box.x + box.width / 2.0 - canvas.x
  y = box.y + box.height / 2.0 - canvas.y
  before = (trials_of(tab), tab.texts(css(".dial b")))
  if each(false, true) {
    tab.tap(button)
    wait(200ms)
    tab.finger_down(css("canvas"), x + 9.0, y - 9.0)
    tab.finger_up()
  } else {
    tab.double_click(button)
  }

  expect tab.count(css("dialog")) == 0 and (trials_of(tab), tab.texts(css(".dial b"))) == before
  wait(600ms)
  tab.point_at(css("canvas"), x, y)
  tab.pointer_down()
  expect (trials_of(tab), tab.texts(css(".dial b"))) != before
}

test "a mass that has just been placed can be picked up at once" {
  tab = open_game()
  press_at(tab, 0.0, 0.0)
  tab.pointer_up()
  tab.pointer_down()
  release_at(tab, 40.0, 40.0)
  expect trials_of(tab) == ["5 at L12"]
}

fn cursor_over_point(tab: BrowserTab, x: F64, y: F64) -> Text? {
  point_at(tab, x, y)
  tab.attribute(css("canvas"), "style")
}

test "the cursor shows what a press would do" {
  tab = open_game()
  place(tab, 0.0, 0.0, 2)

  // These are the mass, the launcher, L12, the rim at 180°, and space.
  for (x, y, cursor) in [
    (0.0, 0.0, "grab"),
    (-100.0, 0.0, "grab"),
    (40.0, 40.0, "crosshair"),
    (0.0, 100.0, "pointer"),
    (120.0, 100.0, "default"),
  ] {
    expect cursor_over_point(tab, x, y) == "cursor: {cursor};"
  }

  press_at(tab, 0.0, 0.0)
  expect cursor_over_point(tab, 0.0, 0.0) == "cursor: grabbing;"
  tab.pointer_up()
  blow_dust_anyway(tab)
  wait(4s)
  for at in [0.0, 40.0] { expect cursor_over_point(tab, at, at) == "cursor: default;" }
}
