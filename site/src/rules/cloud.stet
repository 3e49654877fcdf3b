// Clouds, and the test that one has to pass to be kept.
import json { Json }
import random { Rng }
import ./evidence { differ_visibly }
import ./layout { Layout, Site, all_sites }
import ./physics { Launch }

// A cloud has from `fewest` to `most` planets, and none is lighter than `lightest`.
pub table Level | title: Str    | fewest: Int | most: Int | lightest: Int {
  spark         | "First light" | 1           | 1         | 5
  twins         | "Twins"       | 2           | 2         | 3
  nursery       | "Nursery"     | 3           | 3         | 2
  deep          | "Deep dust"   | 3           | 5         | 1
}

pub Level is Json

pub type CloudNumber = Int where 1 <= it <= 99_999

// The same id always gives the same planets.
pub data CloudId { level: Level, number: CloudNumber }
pub CloudId is Json

pub fn CloudId.code(self) -> Text { "{@level.name}-{@number}" }

pub fn read_code(code: Str) -> CloudId? {
  (name, some(digits)) = code.cut('-') else return none
  CloudId { level: try Level.from_name(name), number: try CloudNumber.of(try digits.to_int()) }
}

// Planets that are closer than this many steps would pass for one.
const least_separation = 3

// Removing a planet has to visibly change at least this many of the sample passes.
const least_changed_passes = 4

// These are all brisk. A slow pass is thrown by almost anything, so it would show little.
const sample_launches: List<Launch> = list_sample_launches()

claim sample_launches.size == 24
claim every later in 0..24 { not sample_launches[..later].has(sample_launches[later]) }

fn list_sample_launches() -> List<Launch> {
  var launches = List<Launch>()
  for bearing in 0..360 by 45 {
    for angle in [-25, 0, 25] { launches.push(Launch { bearing, angle, speed: 12 }) }
  }

  launches
}

pub type Cloud { pub readonly id: CloudId, pub readonly planets: Layout }
  claim every site, _ in @planets.masses { visible_changes(@planets, @planets.without(site)) >= 4 }
  claim is_spread_out(@planets)
  claim every _, mass in @planets.masses { mass >= @id.level.lightest }
  claim @id.level.fewest <= @planets.masses.size <= @id.level.most

// This is what `changed_passes` has to count. It's kept apart so that one slip can't change both.
spec fn visible_changes(planets: Layout, others: Layout) -> Int {
  sample_launches.count(launch => {
    differ_visibly(planets.fly(launch).outcome, others.fly(launch).outcome)
  })
}

spec fn is_spread_out(planets: Layout) -> Bool {
  every site, _ in planets.masses {
    every other, _ in planets.masses { other == site or other.steps_to(site) >= 3 }
  }
}

// Scatters planets until a cloud is worth keeping. Most first tries are.
pub fn Cloud.new(id: CloudId) -> Cloud {
  claim result.id == id

  var rng = random.stream(id.number, Int(id.level))
  count = rng.between(id.level.fewest, id.level.most)
  loop {
    planets = scatter(edit rng, count, id.level.lightest)
    if planets.masses.size == count and is_worth_keeping(planets) { return Cloud { id, planets } }
  }
}

fn scatter(edit rng: Rng, count: Int, lightest: Int) -> Layout {
  claim is_spread_out(result)
  claim every _, mass in result.masses { mass >= lightest }

  var planets = Layout {}
  var open = all_sites
  for _ in 0..count {
    invariant every taken, _ in planets.masses {
      every free in open { free.steps_to(taken) >= 3 }
    }

    site = rng.choice(open) else break
    planets = planets.with_mass(site, rng.between(lightest, 9))
    open.retain(other => other.steps_to(site) >= least_separation)
  }

  planets
}

fn is_worth_keeping(planets: Layout) -> Bool {
  planets.masses.all((site, _) => changed_passes(planets, site) >= least_changed_passes)
}

// Counts the sample passes that end visibly differently without the planet at `site`.
fn changed_passes(planets: Layout, site: Site) -> Int {
  claim result == visible_changes(planets, planets.without(site))

  others = planets.without(site)
  sample_launches.count(launch => {
    differ_visibly(planets.fly(launch).outcome, others.fly(launch).outcome)
  })
}
