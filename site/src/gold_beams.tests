// Which gold beams the page shows, and when.
import test_tabs { BrowserTab, TestColor, css, wait }
import ./deep_77 { beacons_with_beams, in_beams, open_bare, open_deep_77, place_trial_masses }
import ./helpers {
  advice_in, blow_dust_anyway, color_at, colors_at, open_game, place, point_at, press_at,
  release_at, send, trials_of,
}

with test_tabs

fn beam_colors(tab: BrowserTab) -> List<TestColor> {
  tab.set_reduced_motion(true)
  colors_at(tab, in_beams)
}

// Returns the numbers of the beacons whose points of `in_beams` are lit.
fn beams_in(tab: BrowserTab, bare: [TestColor]) -> List<Int> {
  var lit = List<Int>()
  for index, color in beam_colors(tab) {
    if color.g > bare[index].g + 10 { lit.push(beacons_with_beams[index]) }
  }

  lit
}

test "dragging or weighing the chosen mass moves no beam, but they go while their passes match" {
  set_time_limit(240s)
  (bare, tab) = (beam_colors(open_bare()), open_deep_77())
  expect beams_in(tab, bare) == [1, 2, 5]
  before = beam_colors(tab)

  // It's carried between sites, out of the cloud, and then to K7.
  press_at(tab, 0.0, 0.0)
  for (x, y) in [(-44.0, 35.0), (-90.0, 90.0), (30.0, -10.0)] {
    point_at(tab, x, y)
    expect beam_colors(tab) == before
  }

  tab.pointer_up()
  expect trials_of(tab).has("5 at K7") and beam_colors(tab) == before
  tab.click("Mass 1")
  expect tab.is_visible("6 of 6 matched") and beam_colors(tab) == bare
  tab.click("Undo")
  expect beam_colors(tab) == before
  tab.click("Redo")
  expect beam_colors(tab) == bare

  // The mass in hand counts toward a match.
  press_at(tab, 30.0, -10.0)
  point_at(tab, -44.0, 35.0)
  expect beams_in(tab, bare) == [1, 2, 5]
  point_at(tab, 31.0, -11.0)
  expect beam_colors(tab) == bare
}

test "choosing, adding or removing a mass updates the beams, in this tab and in another" {
  set_time_limit(240s)
  (bare, tab) = (beam_colors(open_bare()), open_deep_77())

  // Beacon 3's beam now points south from E4.
  unlit = color_at(tab, -35.0, -22.0)
  tab.click("5 at E4")
  expect beams_in(tab, bare) == [] and color_at(tab, -35.0, -22.0).g > unlit.g + 10
  tab.click("5 at H8")
  expect beams_in(tab, bare) == [1, 2, 5]
  place(tab, -20.0, 60.0, 1)
  expect beams_in(tab, bare) == [2]
  tab.click("Undo")
  tab.click("Undo")
  expect beams_in(tab, bare) == [1, 2, 5]

  other = open_game()
  other.click("7 at J11")
  other.click("Remove mass")

  // The one point that's lit is in beacon 3's beam.
  expect trials_of(tab).size == 3 and beams_in(tab, bare) == [5]
  other.click("Undo")
  expect beams_in(tab, bare) == [1, 2, 5]
}

test "a beam waits for its beacon's news" {
  set_time_limit(120s)
  (bare, tab) = (beam_colors(open_bare()), open_game(address: "/?cloud=deep-77"))
  place_trial_masses(tab)
  send(tab, 0, 10, 18)
  expect color_at(tab, 45.0, -14.0).g < bare[1].g + 10 and tab.has_text(css("tbody"), "inside…")
  wait(2s)
  expect beams_in(tab, bare) == [2]
}

// Returns whether a dotted gold line that runs down the screen passes through a point.
fn is_on_gold_line(tab: BrowserTab, x: F64, y: F64, slope: F64) -> Bool {
  [0.0, 0.4, 0.8, 1.2, 1.6].any(down => {
    color = color_at(tab, x + down * slope, y + down)
    color.r > color.b + 20 and color.g > 80
  })
}

test "the chosen pass's dotted line follows its legs" {
  set_time_limit(120s)
  tab = open_deep_77()
  tab.set_reduced_motion(true)

  // This is on beacon 2's outward leg, and over three units from a straight line to its exit.
  expect not is_on_gold_line(tab, 44.35, 36.91, 0.35)
  tab.click("Beacon 2")
  expect is_on_gold_line(tab, 44.35, 36.91, 0.35)

  // Its predicted path hides the inward leg until the chosen mass pulls it away.
  press_at(tab, 0.0, 0.0)
  release_at(tab, -10.0, -60.0)
  expect is_on_gold_line(tab, 3.93, -50.2, 0.45)
}

test "the beams fade where they were, and go with the dust" {
  set_time_limit(120s)
  tab = open_deep_77()
  tab.click("Beacon 2")
  blow_dust_anyway(tab)
  expect color_at(tab, 34.0, -12.0).g > 90
  wait(4s)
  expect color_at(tab, 45.0, -14.0).a == 0
}

test "no key changes which mass the fading beams are for" {
  set_time_limit(120s)
  tab = open_deep_77()
  tab.click("Beacon 3")
  tab.click("5 at E4")
  blow_dust_anyway(tab)
  for key in ["left", "a", "delete", "ctrl+z"] { tab.press(key) }

  // This is in beacon 3's beam, which is there only while 5 at E4 is chosen.
  expect color_at(tab, -32.0, -33.0).g > 90
}

test "a lone trial mass leaves the straight beam where it was" {
  tab = open_game()
  tab.set_reduced_motion(true)
  unlit = color_at(tab, -48.5, 21.5)
  tab.click("Send beacon")
  wait(2s)
  straight = color_at(tab, -48.5, 21.5)
  place(tab, 0.0, 0.0, 5)
  expect straight.g > unlit.g + 20 and color_at(tab, -48.5, 21.5) == straight
  expect advice_in(tab) == "Beacon 1 bent 10.7° to its right, pulled along the gold beam."
}
