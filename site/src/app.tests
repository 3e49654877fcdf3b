import test_tabs { BoundingBox, BrowserTab, css, wait }
import ./helpers {
  advice_in, blow_dust_anyway, color_at, gauge_of, load, open_game, place, save_of, send, trials_of,
}
import ./rules/camera { Camera }
import ./rules/cloud { Cloud, CloudId }
import ./rules/notebook { Notebook }
import ./rules/physics { Launch, cloud_radius }
import ./rules/vector { Vector }

with test_tabs

// README.md walks a newcomer through the first of these clouds, so keep the two in step.
test "a newcomer solves the first cloud and then another, and both are counted on their level" {
  set_time_limit(120s)
  tab = open_game()
  tab.click("Send beacon")
  wait(2s)
  expect advice_in(tab)
    == "Beacon 1 bent 10.7° to its right, pulled along the gold beam. Press the dust to place a trial mass."
  send(tab, 0, 10, 10)
  wait(2s)
  place(tab, -50.0, 20.0, 6)
  expect trials_of(tab) == ["6 at C10"] and gauge_of(tab) == ["100% fit", "2 of 2 matched"]
  expect advice_in(tab) == "Every pass matches. Blow the dust away when you're ready."
  tab.click("Blow the dust away")
  expect tab.count(css("dialog")) == 0 and tab.texts(css(".verdict h2")) == ["Exactly right"]

  tab.visit("/?cloud=spark-4")
  place(tab, 40.0, 50.0, 7)
  blow_dust_anyway(tab)
  tab.click("New cloud")
  expect tab.texts(css(".level-spark .earned")) == ["★ 2 solved"]
  expect tab.count(css(".level .earned")) == 1
}

test "the dust is opaque right out to the rim" {
  tab = open_game()
  for (x, y) in [(0.0, 0.0), (-50.0, 20.0), (69.0, 69.0), (0.0, -98.0)] {
    expect color_at(tab, x, y).a == 255
  }
}

test "the page and its table fit each size of screen" {
  tab = open_game()
  send(tab, 140, -30, 6)
  wait(4s)
  place(tab, -50.0, 20.0, 6)
  for (width, height) in [(390, 800), (844, 390), (820, 1100), (1024, 700)] {
    tab.resize(width, height)
    expect not tab.overflows_horizontally(css("html")) and not tab.overflows_horizontally(css("td"))
    expect tab.bounding_box(css(".fit")).x + tab.bounding_box(css(".fit")).width < F64(width - 8)
  }
}

test "random use never breaks the page" {
  set_time_limit(120s)
  open_game().run_random_steps(60)
}

fn holds(outer: BoundingBox, inner: BoundingBox) -> Bool {
  outer.x <= inner.x
    and inner.x + inner.width <= outer.x + outer.width
    and outer.y <= inner.y
    and inner.y + inner.height <= outer.y + outer.height
}

test "at 720 by 560, the cloud's name is clear of the rim's 330°" {
  tab = open_game()
  tab.resize(720, 560)
  (canvas, name) = (tab.bounding_box(css("canvas")), tab.bounding_box(css(".masthead span")))

  // The canvas is 336 wide, which puts the labels 152 pixels from its middle.
  (x, y) = (canvas.x + 168.0 - 76.0, canvas.y + canvas.height / 2.0 - 132.0)
  expect canvas.width == 336.0
  expect not name.overlaps(BoundingBox { x: x - 14.0, y: y - 6.0, width: 28.0, height: 12.0 })
}

test "at 320 wide, the strip holds its advice and its button, and the log its numbers" {
  tab = open_game()
  tab.click("Send beacon")
  wait(2s)
  tab.resize(320, 568)
  for (outer, inner) in [
    (".coach", ".coach p"),
    (".coach", ".gale"),
    ("tbody tr > :first-child", ".pass-number"),
  ] {
    expect holds(tab.bounding_box(css(outer)), tab.bounding_box(css(inner)))
  }
}

// These are the narrowest and the lowest windows that each layout in style.css gets, and some more.
const windows = [
  (320, 568), (381, 640), (390, 800), (639, 360), (640, 360), (700, 560), (701, 521), (720, 560),
  (820, 1100), (900, 600), (1001, 1100), (1024, 700), (1180, 820), (1181, 521), (1181, 830),
  (1300, 500),
]

// Returns how far the nearest part of a box is from the middle of the canvas.
fn distance_from_middle(canvas: BoundingBox, box: BoundingBox) -> F64 {
  middle = Vector { x: canvas.x + canvas.width / 2.0, y: canvas.y + canvas.height / 2.0 }
  x = middle.x.clamp(box.x, box.x + box.width)
  y = middle.y.clamp(box.y, box.y + box.height)
  middle.distance_to(Vector { x, y })
}

fn expect_room_for_text(tab: BrowserTab) {
  // Bearings and beacon numbers reach 42 pixels beyond the rim.
  canvas = tab.bounding_box(css("canvas"))
  reach = Camera { width: canvas.width, height: canvas.height }.scale() * cloud_radius + 42.0
  for box in tab.bounding_boxes(css(".masthead :is(h1, span, b, button)")) {
    expect not box.overlaps(canvas) or distance_from_middle(canvas, box) >= reach
  }

  strip = tab.bounding_box(css(".coach"))
  parts = tab.bounding_boxes(css(".coach > *"))
  for index, part in parts {
    expect holds(strip, part) and part.y + part.height + 4.0 <= strip.y + strip.height
    expect not parts[..index].any(other => other.overlaps(part))
  }

  // The strip would grow for text that it had no room for, and so resize the canvas.
  expect strip.height < 132.0

  for selector in ["html", ".coach *", ".evidence > header", ".passes"] {
    expect not tab.overflows_horizontally(css(selector))
  }

  // A heading's button sticks out of its cell by design, so this goes by what's in the button.
  for index, cell in tab.bounding_boxes(css("th")) {
    for box in tab.bounding_boxes(css("th:nth-child({index + 1}) :not(button)")) {
      expect holds(cell, box)
    }
  }

  if tab.count(css(".pass-number")) == 0 { return }
  expect not tab.overflows_horizontally(css("td"))
  cells = tab.bounding_boxes(css("tbody tr > :first-child"))
  for index, number in tab.bounding_boxes(css(".pass-number")) {
    expect holds(cells[index], number)
  }
}

// The guess is the right one, so every pass matches.
fn save_with_24_passes(aside_count: Int) -> Notebook {
  id = CloudId { level: :deep, number: 77 }
  save_of(
    id,
    launches: List.filled_by(24, index => Launch { bearing: 200 + index, angle: 70, speed: 20 }),
    guess: Cloud(id).planets,
    set_aside: List.filled_by(aside_count, index => index + 1),
  )
}

// Each of these has some of the longest text that the page can show.
type Scene =
  | no_evidence
  | rival_advice
  | verdict
  | beam_advice
  | all_set_aside
  | ten_set_aside
  | widest_figures

test "no text overlaps or is cut off in any window, with the longest names, advice and figures" {
  set_time_limit(480s)
  tab = open_game(address: "/?cloud=spark-99999")
  match each(Scene.all) {
    :no_evidence => expect tab.is_visible("No evidence yet")
    :rival_advice => {
      send(tab, 300, 70, 20)
      wait(2s)
      place(tab, 10.0, 30.0, 8)
      expect tab.has_text(css(".coach p"), "close to yours. Test it")
    }
    :verdict => {
      blow_dust_anyway(tab)
      expect tab.is_visible("Next cloud: First light")
    }
    :beam_advice => {
      tab.visit("/?cloud=deep-77")
      for speed in 11..=20 { send(tab, 90, 20, speed) }
      wait(6s)
      for (x, y, mass) in [(20.0, 30.0, 7), (0.0, -70.0, 7), (0.0, 0.0, 5)] {
        place(tab, x, y, mass)
      }

      expect tab.has_text(css(".coach p"), "Allowing for your other masses, beacon 10 bent")
    }
    :all_set_aside => {
      load(tab, save_with_24_passes(24))
      expect tab.is_visible("No passes in use")
    }
    :ten_set_aside => {
      load(tab, save_with_24_passes(10))
      expect tab.is_visible("14 of 14 matched, 10 set aside")
    }
    :widest_figures => {
      tab.visit("/?cloud=deep-99999")
      for speed in 10..=20 { send(tab, 248, 70, speed) }
      send(tab, 248, -40, 5)
      wait(6s)
      send(tab, 300, -70, 4)
      tab.click("Beacon 12")
      expect tab.has_text(css("tbody"), "171.1° R") and tab.has_text(css("tbody"), "inside…")
      expect tab.has_text(css(".coach p"), "no one place. Press the dust")
    }
  }

  for (width, height) in windows {
    tab.resize(width, height)
    expect_room_for_text(tab)
  }
}
