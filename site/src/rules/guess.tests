import ../helpers { layout_of }

// The mass of 2 is carried from (-50, -30), and the mass of 7 stays in the middle.
fn bodies_while_carried_to(x: F64, y: F64) -> List<(F64, F64, Int)> {
  hold = Hold { from: Site { x: -5, y: -3 }, at: Vector { x, y } }
  Guess(layout_of([(-5, -3, 2), (0, 0, 7)]), hold).bodies
    .map(it => (it.at.x, it.at.y, Int(it.mass)))
}

test "a carried mass snaps to a free site that's near, and otherwise pulls from where it is" {
  expect bodies_while_carried_to(22.9, 40.0) == [(0.0, 0.0, 7), (20.0, 40.0, 2)]
  expect bodies_while_carried_to(23.1, 40.0) == [(0.0, 0.0, 7), (23.1, 40.0, 2)]
  expect bodies_while_carried_to(1.0, 0.0) == [(0.0, 0.0, 7), (1.0, 0.0, 2)]
  expect bodies_while_carried_to(-51.0, -30.0) == [(-50.0, -30.0, 2), (0.0, 0.0, 7)]
}

test "a mass that's carried out of the cloud pulls on nothing" {
  expect bodies_while_carried_to(0.0, 99.0) == [(0.0, 0.0, 7), (0.0, 99.0, 2)]
  expect bodies_while_carried_to(0.0, 101.0) == [(0.0, 0.0, 7)]
}
