// The tools that the tests share.
import json
import test_tabs { BoundingBox, BrowserTab, TestColor, css, open_tab, wait }
import ./rules/cloud { CloudId }
import ./rules/layout { Layout, Site }
import ./rules/notebook { Notebook, Trial }
import ./rules/physics { Launch }

// Each mass is written as (x, y, mass).
pub fn layout_of(masses: [(Int, Int, Int)]) -> Layout {
  var built = Layout {}
  for (x, y, mass) in masses { built = built.with_mass(Site { x, y }, mass) }
  built
}

// Each launch is written as (from, angle, speed).
pub fn launches_of(launches: [(Int, Int, Int)]) -> List<Launch> {
  launches.map(((bearing, angle, speed)) => Launch { bearing, angle, speed })
}

// The first cloud hides one planet, of mass 6, at C10. That's (-50, 20) in the cloud's units. The
// figures that page tests expect were worked out by a separate integrator, with a far finer step.
pub fn open_game(address: Str = "/", browser: Str = "tab") -> BrowserTab {
  tab = open_tab(address, browser: browser)
  tab.set_frame_rate(4)
  tab
}

pub fn save_of(
  id: CloudId,
  launches: List<Launch> = [],
  guess: Layout = Layout {},
  set_aside: List<Int> = [],
  is_revealed: Bool = false,
) -> Notebook {
  trials = guess.masses.map((site, mass) => Trial { site, mass })
  Notebook { id, launches, trials, set_aside, is_revealed }
}

// Stores a save as another tab would. A tab that's frozen, or that Back brings out of the browser's
// cache, hears of no saves meanwhile, and `is_heard: false` stages that.
pub fn load(tab: BrowserTab, save: Notebook, is_heard: Bool = true) {
  tab.store(:local, "survey", json.encode(save), is_heard: is_heard)
}

pub fn send(tab: BrowserTab, bearing: Int, angle: Int, speed: Int) {
  tab.type("From", "{bearing}")
  tab.type("Angle", "{angle}")
  tab.type("Speed", "{speed}")
  tab.click("Send beacon")
}

// Converts a point in the cloud's units to pixels on the canvas, in a window of the usual size.
fn pixel_in(canvas: BoundingBox, x: F64, y: F64) -> (F64, F64) {
  scale = (canvas.height / 2.0 - 64.0) / 100.0
  (canvas.width / 2.0 + x * scale, canvas.height / 2.0 + y * scale)
}

pub fn pixel_of(tab: BrowserTab, x: F64, y: F64) -> (F64, F64) {
  pixel_in(tab.bounding_box(css("canvas")), x, y)
}

// Waits for the next frame, and reads all the points from it.
pub fn colors_at(tab: BrowserTab, points: [(F64, F64)]) -> List<TestColor> {
  wait(300ms)
  canvas = tab.bounding_box(css("canvas"))
  points.map(((x, y)) => {
    (left, top) = pixel_in(canvas, x, y)
    tab.color_at(css("canvas"), left, top)
  })
}

pub fn color_at(tab: BrowserTab, x: F64, y: F64) -> TestColor { colors_at(tab, [(x, y)])[0] }

pub const gold = TestColor { r: 0xff, g: 0xc4, b: 0x6b, a: 255 }
pub const red = TestColor { r: 0xff, g: 0x82, b: 0x96, a: 255 }
pub const green = TestColor { r: 0x8d, g: 0xff, b: 0xb8, a: 255 }
pub const blue = TestColor { r: 0x7f, g: 0xe3, b: 0xff, a: 255 }

pub fn advice_in(tab: BrowserTab) -> Text { tab.texts(css(".coach p")).join("") }

pub fn gauge_of(tab: BrowserTab) -> List<Text> { tab.texts(css(".gauge :is(b, small)")) }

pub fn chosen_pass_in(tab: BrowserTab) -> List<Text> { tab.texts(css(".chosen .pass-number")) }

pub fn trials_of(tab: BrowserTab) -> List<Text> { tab.texts(css(".trial")).sorted() }

pub fn point_at(tab: BrowserTab, x: F64, y: F64) {
  (left, top) = pixel_of(tab, x, y)
  tab.point_at(css("canvas"), left, top)
}

pub fn press_at(tab: BrowserTab, x: F64, y: F64) {
  point_at(tab, x, y)
  tab.pointer_down()
}

pub fn release_at(tab: BrowserTab, x: F64, y: F64) {
  point_at(tab, x, y)
  tab.pointer_up()
}

pub fn place(tab: BrowserTab, x: F64, y: F64, mass: Int) {
  press_at(tab, x, y)
  tab.pointer_up()
  tab.click("Mass {mass}")
}

pub fn cloud_name(tab: BrowserTab) -> Text { tab.texts(css(".masthead p")).join("") }

// Blows the dust away from a guess that isn't ready, and says yes to the question.
pub fn blow_dust_anyway(tab: BrowserTab) {
  tab.click("Blow the dust away")
  tab.click("Blow it away")
}

pub fn pick_level(tab: BrowserTab, showing: Str) {
  tab.click("New cloud")
  tab.click(css(".level", showing: showing))
}

pub fn solve_first_cloud(tab: BrowserTab) {
  tab.click("Send beacon")
  send(tab, 0, 10, 10)
  wait(2s)
  place(tab, -50.0, 20.0, 6)
  tab.double_click("Blow the dust away")
  wait(4s)
}
