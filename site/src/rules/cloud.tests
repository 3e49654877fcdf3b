import ../helpers { layout_of }

test "a light planet on the fringe isn't enough to keep a cloud" {
  expect is_worth_keeping(layout_of([(0, 0, 9), (7, 2, 6)]))
  expect not is_worth_keeping(layout_of([(0, 0, 9), (7, 2, 1)]))
}

test "a guess that leaves out a planet never fits the sample passes" (id: CloudId) {
  planets = Cloud(id).planets
  for site, _ in planets.masses {
    guess = planets.without(site)
    fits = sample_launches.map(it => evidence.fit(planets.fly(it).outcome, guess.fly(it).outcome))
    expect fits.count(fit => fit <= 70) >= 4
  }
}

test "planets keep their distance, and are as heavy as their level says" (id: CloudId) {
  planets = Cloud(id).planets.masses
  for site, mass in planets {
    expect mass >= id.level.lightest
    expect planets.all(
      (other, _) => other == site or site.point().distance_to(other.point()) >= 30.0
    )
  }
}

// Saved games and shared links name a cloud only by its id, so these must never change.
test "an id always gives the same planets" {
  expect Cloud(CloudId { level: :spark, number: 5 }).planets == layout_of([(3, 1, 8)])
  expect Cloud(CloudId { level: :twins, number: 4 }).planets == layout_of([(-2, -1, 7), (3, -2, 5)])
}

test "a cloud's code reads back" (id: CloudId) { expect read_code(id.code()) == id }

expect read_code(each("", "twins", "twins-0", "twins-100000", "moon-4", "twins-4x")) is none
