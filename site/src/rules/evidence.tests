import ./vector { Vector, toward }

fn outcome(y: F64 = 0.0, heading: F64 = 0.0, speed: F64 = 10.0, days: F64 = 20.0) -> Outcome {
  :emerged(Exit { at: Vector { x: 100.0, y }, velocity: toward(heading) * speed, days })
}

test "a match needs the place, the heading, the speed and the time" {
  expect fit(outcome(), outcome(y: 0.9, heading: 359.1, speed: 10.09, days: 19.91)) == 100
  for near in [outcome(y: 1.1), outcome(heading: 1.1), outcome(speed: 9.89), outcome(days: 20.11)] {
    expect fit(outcome(), near) == 91
  }
}

test "the fit falls as the miss grows" {
  expect fit(outcome(), outcome(y: 12.0)) == 50
  expect fit(outcome(), outcome(y: 36.0)) == 25
  expect fit(outcome(), :lost) == 0
}

expect overall_fit([]) == 0
expect overall_fit([100, 100, 99]) == 99
expect overall_fit([100, 20, 0]) == 40

test "only a moved exit or a lost beacon counts as a visible change" {
  expect differ_visibly(outcome(), outcome(y: 5.0))
  expect differ_visibly(outcome(), :lost) and differ_visibly(:lost, outcome())
  expect not differ_visibly(outcome(), outcome(y: 4.9, days: 30.0))
  expect not differ_visibly(:lost, :lost)
}
