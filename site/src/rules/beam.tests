import ./vector { Vector }

fn sharpest_of(turns: [(Int, F64)]) -> Int? {
  beams = turns.map(((number, turn)) => {
    Beam {
      number,
      shape: BeamShape { inward_leg: [], crossing: Vector {}, outward_leg: [], turn, pull: 0.0 },
    }
  })

  sharpest(beams)?.number
}

test sharpest_of {
  []                               => none
  [(1, 3.0), (2, -4.2), (5, 4.1)]  => 2
  [(1, -3.0), (2, -4.2), (5, 4.3)] => 5
  [(4, 7.0), (2, -7.0), (3, 7.0)]  => 2
  [(1, 4.16), (2, 4.24)]           => 1
  [(1, 4.14), (2, 4.16)]           => 2
}
