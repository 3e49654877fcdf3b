import crc
import ../helpers { layout_of }

test "a light planet on the fringe isn't enough to keep a cloud" {
  expect is_worth_keeping(layout_of([(0, 0, 9), (7, 2, 6)]))
  expect not is_worth_keeping(layout_of([(0, 0, 9), (7, 2, 1)]))
}

test "a guess that leaves out a planet never fits the sample passes" (id: CloudId) {
  planets = Cloud(id).planets
  for site, _ in planets.masses {
    guess = planets.without(site)
    fits = sample_launches.map(it => evidence.fit(planets.fly(it).outcome, guess.fly(it).outcome))
    expect fits.count(fit => fit <= 70) >= 4
  }
}

test "planets keep their distance, and are as heavy as their level says" (id: CloudId) {
  planets = Cloud(id).planets.masses
  for site, mass in planets {
    expect mass >= id.level.lightest
    expect planets.all(
      (other, _) => other == site or site.point().distance_to(other.point()) >= 30.0
    )
  }
}

// Saved games and shared links name a cloud only by its id, so these must never change.
test "an id always gives the same planets" {
  expect Cloud(CloudId { level: :spark, number: 5 }).planets == layout_of([(3, 1, 8)])
  expect Cloud(CloudId { level: :twins, number: 4 }).planets == layout_of([(-2, -1, 7), (3, -2, 5)])
}

fn planets_of(code: Str) -> Text {
  id = read_code(code) else panic("that isn't a cloud's code")
  Cloud(id).planets.masses.map((site, mass) => "{mass} at {site.name()}").sorted().join(", ")
}

test planets_of {
  "nursery-1"     => "2 at M13, 6 at B8, 7 at O7"
  "nursery-99999" => "3 at F9, 4 at D4, 5 at K12"
  "deep-1"        => "2 at H2, 2 at K14, 7 at J6"
  "deep-6"        => "2 at G2, 3 at L10, 7 at D3, 7 at K3, 8 at D10"
  "deep-77"       => "1 at K7, 5 at E4, 7 at H1, 7 at J11"
}

// Few clouds come near the line, so a looser or a stricter check would change only ones like these.
test "a cloud that was rejected stays rejected, and one that only just passed is still kept" {
  expect planets_of("deep-345") == "2 at B5, 2 at H15, 5 at D9, 6 at O8, 9 at D13"
  expect planets_of("deep-546") == "1 at E10, 2 at G1, 4 at L13"
  expect planets_of("deep-725") == "5 at B6, 5 at G8, 7 at L11, 8 at O8"

  // Each of these has a planet that changes exactly four passes.
  expect planets_of("deep-95") == "1 at I8, 1 at M5, 2 at B6, 4 at L13, 8 at H2"
  expect planets_of("deep-319") == "1 at K13, 3 at G13, 8 at J2, 8 at L8, 8 at N12"
  expect planets_of("deep-330") == "1 at I15, 3 at L6, 7 at J1"
}

fn checksum_of_fifty(level: Level) -> u32 {
  listings = List.filled_by(50, index => planets_of("{level.name}-{1 + index * 2040}"))
  crc.crc32(0, listings.join("\n"))
}

test checksum_of_fifty {
  :spark   => 3742432156
  :twins   => 44571558
  :nursery => 3674134434
  :deep    => 3425587415
}

test "a cloud's code reads back" (id: CloudId) { expect read_code(id.code()) == id }

expect read_code(each("", "twins", "twins-0", "twins-100000", "moon-4", "twins-4x")) is none
