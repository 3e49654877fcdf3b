import ../helpers { launches_of, layout_of }
import ./layout { Layout }

test "a survey comes back from its saved text as it was" (
  id: CloudId,
  launches: List<Launch>,
  trials: Layout,
  toggled: List<u8>,
  is_revealed: Bool,
) {
  var survey = Game(id)
  for launch in launches { _ = survey.send(launch) }
  for site, mass in trials.masses { survey.arrange(survey.trials.with_mass(site, mass)) }
  for number in toggled { survey.toggle_aside(Int(number) % 10, []) }
  if is_revealed { survey.blow_dust_away() }
  expect json.decode<Notebook>(json.encode(Notebook(survey))).replay() == survey
}

test "a save that's over the limits keeps its first beacons and masses, not counting repeats" {
  launches = [0, 0, 1, 2, 3, 4, 5, 6, 7, 8].map(bearing => Launch { bearing, angle: 0, speed: 20 })
  trials = [0, 0, 1, 2, 3, 4, 5, 6, 7].map(x => Trial { site: Site { x, y: 0 }, mass: x + 1 })
  survey = Notebook { id: CloudId { level: :spark, number: 5 }, launches, trials }.replay()
  expect Notebook(survey).launches == launches[1..9]
  expect survey.trials
    == layout_of([(0, 0, 1), (1, 0, 2), (2, 0, 3), (3, 0, 4), (4, 0, 5), (5, 0, 6)])
}

const three_beacons = `"id":{"level":"spark","number":3},"launches":[`
  + [0, 1, 2].map(bearing => `{"angle":0,"speed":16,"bearing":` + "{bearing}}").join(",")
  + "]"

// Returns the passes that are set aside in a save of three beacons, which has these fields too.
fn set_aside_in(fields: Str) -> List<Int> {
  Notebook(json.decode<Notebook>("\{{three_beacons},{fields}}").replay()).set_aside
}

test set_aside_in {
  `"trials":[],"is_revealed":false`      => []
  `"set_aside":[3,1]`                    => [1, 3]
  `"set_aside":[2,2,0,4,-1]`             => [2]
  `"set_aside":[1,2],"is_revealed":true` => []
}

test "saves differ by their cloud first, then by their work, and last by what's set aside" {
  save = Notebook { id: CloudId { level: :spark, number: 3 }, launches: launches_of([(0, 0, 9)]) }
  trials = [Trial { site: Site { x: 0, y: 0 }, mass: 5 }]
  for (other, difference) in [
    (save, Difference.set_aside_at_most),
    (Notebook { ..save, set_aside: [1] }, Difference.set_aside_at_most),
    (Notebook { ..save, set_aside: [1], trials }, Difference.other_work),
    (Notebook { ..save, launches: [] }, Difference.other_work),
    (Notebook { ..save, is_revealed: true }, Difference.other_work),
    (Notebook { id: CloudId { level: :spark, number: 4 } }, Difference.another_cloud),
  ] {
    expect save.difference_from(other) == difference and other.difference_from(save) == difference
  }
}
