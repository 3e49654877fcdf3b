import ../helpers { layout_of }
import ./evidence { fit }

const first_light = CloudId { level: :spark, number: 5 }

test "beacons run out, and a repeated launch doesn't use one" {
  (level, supply) = each((Level.spark, 8), (Level.twins, 12), (Level.nursery, 18), (Level.deep, 24))
  var game = Game(CloudId { level, number: 5 })
  for bearing in 0..supply {
    expect game.beacons_left() == supply - bearing
    expect game.send(Launch { bearing, angle: 0, speed: 20 })
    expect not game.send(Launch { bearing, angle: 0, speed: 20 })
  }

  expect game.refusal(Launch { bearing: 90, angle: 0, speed: 20 }) == :no_beacons_left
}

test "the planets show only once the dust is gone, and then the guess is final" {
  var game = Game(first_light)
  game.arrange(layout_of([(0, 0, 5)]))
  expect game.revealed_planets() is none
  game.blow_dust_away()
  expect game.revealed_planets() == layout_of([(3, 1, 8)])
  game.arrange(layout_of([(3, 1, 8)]))
  expect game.trials == layout_of([(0, 0, 5)])
}

test "the right guess scores 100 on any pass" (id: CloudId, launch: Launch) {
  var game = Game(id)
  expect game.send(launch)
  planets = game.cloud.planets.masses.map((site, mass) => (Int(site.x), Int(site.y), Int(mass)))
  game.arrange(layout_of(planets.reversed()))
  expect fit(game.passes[0].outcome, game.trials.fly(launch).outcome) == 100
}

test "only a pass with news can be set aside, and only until the dust is gone" {
  var game = Game(first_light)
  for bearing in 0..3 { expect game.send(Launch { bearing, angle: 0, speed: 20 }) }
  before = copy game
  for number in 0..=4 { game.toggle_aside(number, [2]) }
  expect game.set_aside == Set.of([1, 3])
  for number in [1, 3] { game.toggle_aside(number, [2]) }
  expect game == before

  game.toggle_aside(1, [])
  game.blow_dust_away()
  game.toggle_aside(3, [])
  expect game.set_aside.is_empty()
}
