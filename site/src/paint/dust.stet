// The dust. Its look comes from the cloud's id and never from its planets, so it gives nothing
// away.
import browser
import extra/perlin { Noise }
import ../rules/cloud { CloudId, Level }
import ../rules/physics { cloud_radius }
import ./brush { Brush }
import ./gale

const texture_size = 400

// Wisps reach a little past the rim.
const reach = cloud_radius * 1.16

data Color { red: F64, green: F64, blue: F64 }
Color is vector

const shadow = Color { red: 13, green: 9, blue: 28 }

// Each level's dust drifts between two colors.
table tints(level: Level) -> (Color, Color) {
  :spark   => (Color { red: 200, green: 98, blue: 62 }, Color { red: 124, green: 46, blue: 128 })
  :twins   => (Color { red: 184, green: 66, blue: 134 }, Color { red: 62, green: 62, blue: 176 })
  :nursery => (Color { red: 36, green: 124, blue: 146 }, Color { red: 128, green: 60, blue: 168 })
  :deep    => (Color { red: 172, green: 44, blue: 58 }, Color { red: 44, green: 48, blue: 124 })
}

// This is slow, so it's done once for each cloud.
pub fn make_texture(id: CloudId) -> HTMLCanvasElement {
  noise = noise_for(id)
  var pixels = List<u8>()
  for row in 0..texture_size {
    for column in 0..texture_size {
      x = (F64(column) / F64(texture_size) * 2.0 - 1.0) * reach
      y = (F64(row) / F64(texture_size) * 2.0 - 1.0) * reach
      (color, opacity) = dust_at(x, y, noise, id.level)
      for part in [color.red, color.green, color.blue, opacity * 255.0] {
        pixels.push(u8(part.to_int_clamped(low: 0, high: 255)))
      }
    }
  }

  texture = document.create_element("canvas")
  texture.width = texture_size
  texture.height = texture_size
  if texture.get_context("2d") is some(pen) {
    image = ImageData(Uint8ClampedArray(pixels), texture_size)
    pen.put_image_data(image, 0, 0)

    // A canvas comes back blank when the browser resets its graphics.
    texture.on_contextrestored(_ => pen.put_image_data(image, 0, 0))
  }

  texture
}

fn noise_for(id: CloudId) -> Noise {
  Noise { grid_spacing: 95.0, seed: u64(id.number), octaves: 6, gain: 0.55 }
}

fn dust_at(x: F64, y: F64, noise: Noise, level: Level) -> (Color, F64) {
  radius = x.hypot(y)
  if radius > reach { return (shadow, 0.0) }

  // Twisting the noise more toward the middle winds it into spiral arms.
  angle = y.atan2(x) + 2.4 * (1.0 - radius / reach)
  (u, v) = (radius * angle.cos(), radius * angle.sin())
  billow = noise.sample(u, v)
  hue = Noise { ..noise, grid_spacing: 150.0, octaves: 2 }.sample(u + 500.0, v)

  (warm, cool) = tints(level)
  tint = cool + (warm - cool) * (1.0 - 0.8 * radius / reach + hue).clamp(0.0, 1.0)
  light = (0.76 - 0.14 * radius / reach + 0.56 * billow).clamp(0.0, 1.0).powi(2)
  thickness = ((reach - radius) / (reach - cloud_radius)).clamp(0.0, 1.0)
  (shadow + (tint - shadow) * light, thickness.pow(2.6 - 2.5 * billow))
}

pub fn draw(brush: Brush, texture: HTMLCanvasElement, seconds: F64, cleared: F64) {
  radius = reach * (1.0 + 1.4 * cleared * cleared)

  // Two copies turn at different rates, so the dust seems to churn.
  for (opacity, turn) in [(1.0, seconds * 0.012), (0.3, 2.0 + seconds * 0.03)] {
    brush.faded(opacity * (1.0 - cleared * cleared), () => {
      brush.pen.rotate(turn + 0.5 * cleared * cleared)
      brush.pen.draw_image(texture, -radius, -radius, 2.0 * radius, 2.0 * radius)
    })
  }

  if cleared > 0.0 {
    gale.hollow_out(brush, cleared)
    gale.draw_motes(brush, cleared)
  }
}
