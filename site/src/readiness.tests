// When a guess is ready, and what the advice, the button and its question then do.
import random { Rng }
import test_tabs { BrowserTab, css, role, wait }
import ./helpers { advice_in, gauge_of, load, open_game, place, point_at, press_at, save_of, send }
import ./rules/cloud { Cloud, CloudId, Level }
import ./rules/evidence { fit }
import ./rules/game { beacon_supply }
import ./rules/layout { Layout, all_sites }
import ./rules/notebook { Notebook }
import ./rules/physics { Launch, Outcome }

with test_tabs

// The page is compared with a plain model, which is given only what a player has done and seen.
data Heard { launch: Launch, outcome: Outcome }

// Every pass matches the guess, which has as many masses as the level has planets.
data Case { id: CloudId, heard: List<Heard>, guess: Layout }

fn rivals_of(guess: Layout, heard: [Heard]) -> List<Layout> {
  var close = List<Layout>()
  for from, _ in guess.masses {
    for to in all_sites {
      is_beside = (to.x - from.x).abs() <= 1 and (to.y - from.y).abs() <= 1
      if to == from or (is_beside and not guess.masses.has(to)) {
        for mass in 1..=9 { close.push(guess.without(from).with_mass(to, mass)) }
      }
    }
  }

  close.filter(other => {
    other != guess and heard.all(it => fit(it.outcome, other.fly(it.launch).outcome) == 100)
  })
}

const ready = "Every pass matches. Blow the dust away when you're ready."
const lucky = "Every pass matches, but that may be luck."
const rivaled = "Every pass matches, but so would a guess close to yours."
const test_it = " Test it with a slow beacon from another side."
const question = "Blow the dust away now? Other guesses may fit this evidence too, and yours will be final. Keep looking Blow it away"

fn advice_for(level: Level, guess: Layout, heard: [Heard]) -> Text {
  has_beacons = heard.size < beacon_supply(level)
  if not rivals_of(guess, heard).is_empty() {
    return if has_beacons { rivaled + test_it } else { rivaled }
  }

  exits = heard.count(it => it.outcome is not :lost)
  if has_beacons and exits < 2 * guess.masses.size { lucky + test_it } else { ready }
}

// Each drawn survey is tried with the right guess, and with a wrong one that fits if there is one.
fn draw_cases(edit rng: Rng, level: Level) -> List<Case> {
  id = CloudId { level, number: rng.between(1, 99_999) }
  planets = Cloud(id).planets
  count = rng.between(1, 2 * planets.masses.size + 1)
  slowest = if rng.chance(0.5) { 16 } else { 4 }
  var heard = List<Heard>()
  for bearing in rng.sample(List.filled_by(360, it => it), count) {
    launch = Launch { bearing, angle: rng.between(-70, 70), speed: rng.between(slowest, 20) }
    heard.push(Heard { launch, outcome: planets.fly(launch).outcome })
  }

  ([planets] + rng.sample(rivals_of(planets, heard), 1)).map(guess => Case { id, heard, guess })
}

fn Case.save(self, set_aside: List<Int> = []) -> Notebook {
  save_of(@id, launches: @heard.map(it => it.launch), guess: @guess, set_aside: set_aside)
}

// Presses the button. For a ready guess it's green and final at once, and for any other it asks.
fn expect_strip(tab: BrowserTab, advice: Str) {
  is_ready = advice == ready
  expect tab.texts(css(".gauge b")) == ["100% fit"] and tab.texts(css(".coach p")) == [advice]
  expect tab.is_visible(css(".gale.ready")) == is_ready
  tab.click("Blow the dust away")
  if not is_ready {
    expect tab.texts(css("dialog")) == [question]
    tab.click("Keep looking")
  }

  expect tab.is_visible(css(".verdict")) == is_ready
}

// A beacon that's inside holds back a ready guess, and changes nothing for any other.
fn expect_strip_while_waiting(tab: BrowserTab, case: Case, advice: Str) {
  send(tab, 0, 0, 4)
  tab.click("Beacon 1")
  waiting = "Every pass matches so far, but beacon {case.heard.size + 1} is still inside."
  expect_strip(tab, if advice == ready { waiting } else { advice })
}

test "the advice, the button and its question follow the model, on any level" {
  set_time_limit(480s)
  tab = open_game()
  var rng = random.new(11), given = Set<Text>()
  for level in Level.all {
    for _ in 0..6 {
      for case in draw_cases(edit rng, level) {
        advice = advice_for(level, case.guess, case.heard)

        // The model takes no notice of what's set aside, even if that's every pass.
        load(tab, case.save(set_aside: List.filled_by(case.heard.size, index => index + 1)))
        expect tab.is_visible("No passes in use") and tab.texts(css(".coach p")) == [advice]
        expect tab.is_visible(css(".gale.ready")) == (advice == ready)
        load(tab, case.save())
        expect_strip_while_waiting(tab, case, advice)
        load(tab, case.save())
        expect_strip(tab, advice)
        given.add(advice)
      }
    }
  }

  expect given == Set.of([ready, lucky + test_it, rivaled + test_it])
}

// The planet in spark-4 is 7 at L13, and these passes can't tell it from 8 at K13.
fn open_two_fast_passes() -> BrowserTab {
  tab = open_game(address: "/?cloud=spark-4")
  send(tab, 94, 33, 18)
  send(tab, 351, -22, 19)
  wait(2s)
  tab
}

test "two fast passes leave a wrong guess and the right one alike, until a slow pass is sent" {
  tab = open_two_fast_passes()
  place(tab, 30.0, 50.0, 8)
  expect_strip(tab, rivaled + test_it)

  // This is the planet.
  tab.click("Remove mass")
  place(tab, 40.0, 50.0, 7)
  expect_strip(tab, rivaled + test_it)
  send(tab, 90, -20, 6)
  wait(6s)
  expect_strip(tab, ready)
  expect tab.is_visible(role(:img, "3 of 3 stars"))
}

test "grazing passes make neither an empty guess nor a light one ready" {
  tab = open_game()
  send(tab, 90, 70, 20)
  wait(2s)
  expect_strip(tab, "Every pass matches so far, but this cloud hides 1 planet.")
  send(tab, 60, 70, 20)
  wait(2s)
  place(tab, 0.0, 0.0, 1)
  expect_strip(tab, rivaled + test_it)
}

test "a match isn't called the answer while there are too few masses, or another pass misses" {
  tab = open_game(address: "/?cloud=twins-4")

  // This runs straight into the planet of mass 7 at (-20, -10).
  send(tab, 270, -7, 20)
  wait(6s)
  place(tab, -20.0, -10.0, 7)
  expect advice_in(tab) == "Every pass matches so far, but this cloud hides 2 planets."
  send(tab, 0, -30, 20)
  wait(2s)
  tab.click("Beacon 1")
  expect advice_in(tab).starts_with("Beacon 1 matches, but some others don't.")
}

test "a guess with no rival is questioned until it has two exits" {
  tab = open_game()
  send(tab, 270, 0, 16)
  wait(2s)
  place(tab, -50.0, 20.0, 6)
  expect_strip(tab, lucky + test_it)
  send(tab, 140, -30, 6)
  expect_strip(tab, "Beacon 2 is somewhere in the dust…")
  wait(4s)
  expect_strip(tab, ready)
}

test "a player with no beacons left needs no second exit, if their guess has no rival" {
  tab = open_game()
  for speed in 14..=20 { send(tab, 270, 22, speed) }
  send(tab, 270, 0, 16)
  wait(6s)
  place(tab, -50.0, 20.0, 6)
  expect advice_in(tab) == ready
}

test "a guess with a rival is questioned even when there are no beacons left" {
  tab = open_game()
  for speed in 13..=20 { send(tab, 270, 22, speed) }
  wait(6s)
  place(tab, -50.0, 20.0, 6)
  expect_strip(tab, rivaled)
}

// If anything here went by the planets, a player could tell from it that this guess is wrong.
test "a wrong guess with no rival is as ready as a right one" {
  tab = open_game()
  send(tab, 130, 10, 18)
  send(tab, 130, 20, 15)
  wait(2s)

  // The planet is 6 at C10, seven steps away.
  place(tab, 20.0, 30.0, 1)
  expect_strip(tab, ready)
  expect tab.is_visible(role(:img, "0 of 3 stars"))
}

test "with no evidence, the right guess is shown and questioned just as a wrong one is" {
  tab = open_game()
  place(tab, -50.0, 20.0, each(5, 6))
  expect tab.has_text(css(".coach p"), "This cloud hides 1 planet. Drag")
  expect not tab.is_visible(css(".gale.ready"))
  tab.click("Blow the dust away")
  expect tab.has_text(css("dialog"), "The evidence doesn't back your trial masses yet")
}

test "a guess isn't made final unasked while the beacon that will refute it is inside" {
  tab = open_game()
  send(tab, 130, 10, 18)
  send(tab, 130, 20, 15)
  wait(2s)
  place(tab, 20.0, 30.0, 1)
  send(tab, 179, 20, 12)
  tab.click("Beacon 1")
  expect_strip(tab, "Every pass matches so far, but beacon 3 is still inside.")
  wait(6s)
  expect tab.texts(css(".gauge")) == ["80% fit 2 of 3 matched"]
}

test "the advice names the first beacon that's inside, and the guess is ready once all are out" {
  set_time_limit(120s)
  tab = open_game(address: "/?cloud=spark-4")
  send(tab, 90, 0, 20)
  send(tab, 180, 20, 20)
  send(tab, 270, 10, 8)
  wait(6s)
  place(tab, 40.0, 50.0, 7)
  expect tab.is_visible(css(".gale.ready"))
  send(tab, 0, 0, 6)
  send(tab, 45, 0, 6)
  expect_strip(tab, "Beacon 5 is somewhere in the dust…")
  tab.click("Beacon 1")
  expect_strip(tab, "Every pass matches so far, but beacon 4 is still inside.")
  wait(6s)
  expect tab.texts(css(".gauge small")) == ["5 of 5 matched"]
  expect_strip(tab, ready)
}

test "a beacon that has crashed holds a guess back until day 60, and its news answers no question" {
  set_time_limit(120s)
  tab = open_game()
  send(tab, 270, 0, 16)
  send(tab, 0, 10, 10)
  wait(2s)
  place(tab, -50.0, 20.0, 6)

  // This one crashes on day 3, and three seconds are 36 days.
  send(tab, 270, 22, 16)
  tab.click("Beacon 1")
  wait(3s)
  expect advice_in(tab) == "Every pass matches so far, but beacon 3 is still inside."
  tab.click("Blow the dust away")
  wait(3s)
  expect tab.texts(css("dialog")) == [question] and tab.count(css(".verdict")) == 0
  tab.click("Keep looking")
  expect gauge_of(tab) == ["100% fit", "3 of 3 matched"] and tab.is_visible(css(".gale.ready"))
}

test "a beacon that's still inside rules out no rival" {
  tab = open_two_fast_passes()
  place(tab, 40.0, 50.0, 7)
  send(tab, 90, -20, 6)
  expect advice_in(tab) == "Beacon 3 is somewhere in the dust…"
  tab.click("Beacon 1")
  expect advice_in(tab).starts_with(rivaled)
  wait(6s)
  expect advice_in(tab) == ready
}

test "a mass that's carried to a match is checked for rivals once it's put down" {
  tab = open_two_fast_passes()
  place(tab, 0.0, 0.0, 8)
  press_at(tab, 0.0, 0.0)
  point_at(tab, 30.0, 50.0)
  expect advice_in(tab) == "Every pass matches. Put the mass down to check your guess."
  tab.pointer_up()
  advice = advice_in(tab)
  expect advice.starts_with(rivaled)

  // Taking hold of it again changes nothing until it's moved.
  tab.pointer_down()
  expect advice_in(tab) == advice
}

test "a mass that's carried to a match with a rival is questioned" {
  tab = open_two_fast_passes()
  place(tab, 0.0, 0.0, 8)
  press_at(tab, 0.0, 0.0)
  point_at(tab, 30.0, 50.0)
  expect tab.is_visible("100% fit") and tab.count(css(".gale.ready")) == 0
  tab.press_in("Blow the dust away", "enter")
  expect tab.is_visible("Other guesses may fit this evidence too, and yours will be final.")
}

test "setting aside the passes that miss fills the gauge, but doesn't make a guess ready" {
  tab = open_game()
  send(tab, 130, 10, 18)
  send(tab, 130, 20, 15)
  wait(2s)

  // This is wrong, but it's ready on those two passes alone.
  place(tab, 20.0, 30.0, 1)
  expect tab.is_visible(css(".gale.ready"))
  send(tab, 270, 0, 16)
  wait(2s)
  tab.press("x")
  tab.click("Beacon 1")
  expect gauge_of(tab) == ["100% fit", "2 of 2 matched, 1 set aside"]
  expect advice_in(tab) == "Beacon 1 matches, but beacon 3, which is set aside, doesn't."
  expect not tab.is_visible(css(".gale.ready"))
  tab.click("Blow the dust away")
  expect tab.has_text(css("dialog"), "The evidence doesn't back your trial masses yet")
}

test "a ready guess stays ready, even if the pass that rules out its rivals is set aside" {
  tab = open_two_fast_passes()
  send(tab, 90, -20, 6)
  wait(6s)
  tab.press("x")
  expect advice_in(tab) == "Beacon 3 is set aside. Press the dust to place a trial mass."
  place(tab, 40.0, 50.0, 7)
  expect gauge_of(tab) == ["100% fit", "2 of 2 matched, 1 set aside"]
  expect advice_in(tab) == ready
}
