// Where two paths cross.
import ./vector { Vector }

// A path is searched this many steps at a time. Two slow flights have millions of pairs of steps,
// but few pairs of stretches that come near each other.
const stretch_steps = 16

// A place on a path, which is this share of the way from the point at `step` to the next.
pub data Place { step: Int, share: F64 }

pub fn Place.point_on(self, path: [Vector]) -> Vector { path[@step].blend(path[@step + 1], @share) }

// A step can turn by degrees near a mass, so this goes smoothly from one point's heading to the
// next.
pub fn Place.heading_on(self, path: [Vector]) -> F64 {
  course_at(path, @step).blend(course_at(path, @step + 1), @share).bearing()
}

fn course_at(path: [Vector], index: Int) -> Vector {
  path[min(index + 1, path.size - 1)] - path[max(index - 1, 0)]
}

// Returns each crossing's place on the first path and on the second.
pub fn crossings(one: [Vector], other: [Vector]) -> List<(Place, Place)> {
  var found = List<(Place, Place)>()
  other_stretches = stretches(other)
  for stretch in stretches(one) {
    for other_stretch in other_stretches {
      if not stretch.is_near(other_stretch) { continue }
      for step in stretch.from..stretch.to {
        for other_step in other_stretch.from..other_stretch.to {
          place = place_across(one, step, other, other_step) else continue
          other_place = place_across(other, other_step, one, step) else continue
          found.push((place, other_place))
        }
      }
    }
  }

  found
}

// Returns where a step of a path crosses the line through a step of another. A point that's exactly
// on the line counts as being to its left, so that the steps before and after it don't both cross.
fn place_across(path: [Vector], step: Int, other: [Vector], other_step: Int) -> Place? {
  line = other[other_step + 1] - other[other_step]
  before = line.cross(path[step] - other[other_step])
  after = line.cross(path[step + 1] - other[other_step])
  if (before > 0.0) == (after > 0.0) { return none }
  Place { step, share: before / (before - after) }
}

// The points `from` to `to` of a path, and a circle that holds them.
data Stretch { from: Int, to: Int, middle: Vector, radius: F64 }

fn stretches(path: [Vector]) -> List<Stretch> {
  var found = List<Stretch>()
  for from in 0..path.size - 1 by stretch_steps {
    to = min(from + stretch_steps, path.size - 1)
    middle = path[(from + to) / 2]
    var radius = 0.0
    for point in path[from..to + 1] { radius = max(radius, point.distance_to(middle)) }
    found.push(Stretch { from, to, middle, radius })
  }

  found
}

fn Stretch.is_near(self, other: Stretch) -> Bool {
  @middle.distance_to(other.middle) <= @radius + other.radius
}
