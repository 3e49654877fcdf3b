import ./physics { cloud_radius }
import ./vector { Vector }

// Fits the cloud into a canvas of this size, in CSS pixels.
pub data Camera { width: F64, height: F64 }

// Returns how many pixels a unit of length takes. The margin is for the marks round the rim.
pub fn Camera.scale(self) -> F64 {
  half = min(@width, @height) / 2.0
  max(half - (half * 0.2).clamp(42.0, 64.0), 10.0) / cloud_radius
}

pub fn Camera.point_at(self, x: F64, y: F64) -> Vector {
  Vector { x: x - @width / 2.0, y: y - @height / 2.0 } / @scale()
}

expect Camera { width: 1000.0, height: 728.0 }.point_at(800.0, 334.0) == Vector { x: 100, y: -10 }
