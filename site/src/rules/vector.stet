// Points and velocities. The origin is the middle of the cloud, and y grows downward, as it does on
// a canvas. A bearing is in degrees, clockwise from the top.

pub data Vector { x: F64 = 0.0, y: F64 = 0.0 }
pub Vector is vector

// Returns the vector of length 1 that points along a bearing.
pub fn toward(bearing: F64) -> Vector {
  Vector { x: bearing.to_radians().sin(), y: -bearing.to_radians().cos() }
}

// Returns the shorter turn from one bearing to another, which is positive if it's clockwise.
pub fn turn_between(from: F64, to: F64) -> F64 { (to - from + 180.0).floor_mod(360.0) - 180.0 }

pub fn Vector.dot(self, other: Vector) -> F64 { @x * other.x + @y * other.y }

pub fn Vector.cross(self, other: Vector) -> F64 { @x * other.y - @y * other.x }

pub fn Vector.length(self) -> F64 { @dot(self).sqrt() }

pub fn Vector.distance_to(self, other: Vector) -> F64 { (other - self).length() }

pub fn Vector.bearing(self) -> F64 { @x.atan2(-@y).to_degrees().floor_mod(360.0) }

// Returns the point that's this share of the way to `other`.
pub fn Vector.blend(self, other: Vector, share: F64) -> Vector { self + (other - self) * share }

expect toward(90.0).distance_to(Vector { x: 1.0 }) < 1e-9
expect Vector { x: -2.0 }.bearing() == 270.0
expect turn_between(350.0, 10.0) == 20.0 and turn_between(10.0, 350.0) == -20.0
