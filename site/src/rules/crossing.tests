import random
import ./vector { toward, turn_between }

fn path_of(points: [(F64, F64)]) -> List<Vector> { points.map(((x, y)) => Vector { x, y }) }

test "a crossing is placed on both paths" {
  across = path_of([(0.0, 0.0), (4.0, 0.0), (8.0, 0.0)])
  down = path_of([(5.0, -3.0), (5.0, 1.0)])
  expect crossings(across, down)
    == [(Place { step: 1, share: 0.25 }, Place { step: 0, share: 0.75 })]
  expect Place { step: 1, share: 0.25 }.point_on(across) == Vector { x: 5.0 }
}

test "a crossing at one of a path's points counts once, even between two stretches" {
  across = List.filled_by(40, x => Vector { x: F64(x) })
  x = F64(each(3, 16, 32))
  down = each(path_of([(x, -1.0), (x, 1.0)]), path_of([(x, 1.0), (x, 0.0), (x, -1.0)]))
  expect crossings(across, down).size == 1 and crossings(down, across).size == 1
}

test "paths that stop short, run together or have no steps don't cross" {
  across = path_of([(0.0, 0.0), (4.0, 0.0)])
  for other in [path_of([(2.0, 3.0), (2.0, 0.1)]), across, path_of([(2.0, 0.0)]), path_of([])] {
    expect crossings(across, other).is_empty() and crossings(other, across).is_empty()
  }
}

test "the heading between two steps is that of the curve that they follow" {
  circle = List.filled_by(20, step => toward(F64(step) * 5.0) * 10.0)
  for (share, heading) in [(0.0, 125.0), (0.2, 126.0), (1.0, 130.0)] {
    expect turn_between(Place { step: 7, share }.heading_on(circle), heading).abs() < 0.01
  }
}

fn wander(seed: u64, size: Int) -> List<Vector> {
  var rng = random.new(seed), path = List<Vector>()
  var at = toward(rng.float() * 360.0) * 3.0, heading = rng.float() * 360.0
  for _ in 0..size {
    path.push(at)
    heading += rng.float() * 60.0 - 10.0
    at += toward(heading) * (0.1 + 2.0 * rng.float())
  }

  path
}

test "the search finds what trying every pair of steps does" (seed: u32, size: u8, other_size: u8) {
  (one, other) = (wander(seed, size), wander(u64(seed) + 1, other_size))
  var expected = List<(Int, Int)>()
  for i in 0..one.size - 1 {
    for j in 0..other.size - 1 {
      (a, b, gap) = (one[i + 1] - one[i], other[j + 1] - other[j], other[j] - one[i])
      (s, t) = (gap.cross(b) / a.cross(b), gap.cross(a) / a.cross(b))
      if 0.0 <= s < 1.0 and 0.0 <= t < 1.0 { expected.push((i, j)) }
    }
  }

  found = crossings(one, other)
  expect found.map(((a, b)) => (a.step, b.step)).sorted() == expected
  expect found.all(((a, b)) => a.point_on(one).distance_to(b.point_on(other)) < 1e-6)
}
