// The survey of deep-77 that many tests share. It has no tests of its own.
import test_tabs { BrowserTab, wait }
import ./helpers { launches_of, open_game, place, send }

// These are the planets 7 at J11, 7 at H1 and 5 at E4. The one that's left is 1 at K7.
pub const found_planets = [(2, 3, 7), (0, -7, 7), (-3, -4, 5)]

// The last of these, 5 at H8, is wrong.
pub const trial_masses = found_planets[..] + [(0, 0, 5)]

pub const launches = launches_of([
  (270, 0, 18), (0, 10, 18), (90, 20, 20), (180, -15, 19), (135, 25, 20), (225, -30, 20),
])

// Each of these points is in just one beacon's beam, and clear of the grid's dots and the paths.
pub const in_beams = [(35.0, -44.0), (45.0, -14.0), (15.0, 3.0)]
pub const beacons_with_beams = [1, 2, 5]

// This leaves 5 at H8 chosen.
pub fn place_trial_masses(tab: BrowserTab) {
  for (x, y, mass) in trial_masses { place(tab, F64(x) * 10.0, F64(y) * 10.0, mass) }
}

// Beacons 1 to 6 fit 0%, 35%, 64%, 100%, 89% and 64%, and the last is chosen.
pub fn open_deep_77() -> BrowserTab {
  tab = open_game(address: "/?cloud=deep-77")
  for launch in launches { send(tab, launch.bearing, launch.angle, launch.speed) }
  wait(7s)
  place_trial_masses(tab)
  tab
}

// This is the same cloud with the same masses, in another browser, with still dust and no beacons.
// The preview only grazes the rim.
pub fn open_bare() -> BrowserTab {
  tab = open_game(address: "/?cloud=deep-77", browser: "bare")
  tab.set_reduced_motion(true)
  tab.type("Angle", "70")
  place_trial_masses(tab)
  tab
}
