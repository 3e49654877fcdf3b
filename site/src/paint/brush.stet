// Simple shapes. Places and radii are in the cloud's units, while the widths of lines and the sizes
// of text are in pixels, so that they stay readable on a small screen.
import browser
import math { tau }
import ../rules/camera { Camera }
import ../rules/vector { Vector, toward }

// `pixel` is the length of one CSS pixel, in the cloud's units.
pub data Brush { pen: CanvasRenderingContext2D, pixel: F64 }

// Clears the canvas, and sizes it to the screen's own pixels.
pub fn begin_frame(pen: CanvasRenderingContext2D) -> Brush {
  canvas = pen.canvas
  lens = Camera { width: F64(canvas.client_width), height: F64(canvas.client_height) }
  density = min(window.device_pixel_ratio, 2.0)
  width = (lens.width * density).to_int_clamped(low: 1)
  height = (lens.height * density).to_int_clamped(low: 1)
  if canvas.width != width or canvas.height != height {
    canvas.width = width
    canvas.height = height
  }

  pen.reset_transform()
  pen.clear_rect(0, 0, width, height)
  scale = lens.scale() * density
  pen.set_transform(scale, 0, 0, scale, F64(width) / 2.0, F64(height) / 2.0)
  pen.line_cap = :round
  pen.line_join = :round
  Brush { pen, pixel: 1.0 / lens.scale() }
}

// Draws with less opacity, and then puts back whatever `draw` changed about the pen.
pub fn Brush.faded(self, opacity: F64, draw: fn()) {
  if opacity <= 0.0 { return }
  @pen.save()
  @pen.global_alpha = @pen.global_alpha * min(opacity, 1.0)
  draw()
  @pen.restore()
}

pub fn Brush.disc(self, at: Vector, radius: F64, color: Str) {
  @pen.begin_path()
  @pen.arc(at.x, at.y, radius, 0, tau)
  @pen.fill_style = color
  @pen.fill()
}

pub fn Brush.ring(self, at: Vector, radius: F64, color: Str, width: F64 = 1.0, dash: F64 = 0.0) {
  @pen.begin_path()
  @pen.arc(at.x, at.y, radius, 0, tau)
  @stroke(color, width, dash)
}

pub fn Brush.line(self, points: [Vector], color: Str, width: F64 = 1.0, dash: F64 = 0.0) {
  @pen.begin_path()
  end = points.last() else return

  // A flight has far more steps than it takes to look smooth.
  stride = if points.size > 100 { 4 } else { 1 }
  for index in 0..points.size - 1 by stride { @pen.line_to(points[index].x, points[index].y) }
  @pen.line_to(end.x, end.y)
  @stroke(color, width, dash)
}

pub fn Brush.label(self, text: Str, at: Vector, color: Str, size: Int = 11) {
  @pen.save()
  @pen.translate(at.x, at.y)
  @pen.scale(@pixel, @pixel)
  @pen.font = "600 {size}px system-ui, sans-serif"
  @pen.text_align = :center
  @pen.fill_style = color
  @pen.fill_text(text, 0, F64(size) * 0.36)
  @pen.restore()
}

fn Brush.stroke(self, color: Str, width: F64, dash: F64) {
  @pen.set_line_dash(if dash > 0.0 { [dash * @pixel, (dash + 3.0) * @pixel] } else { List<F64>() })
  @pen.stroke_style = color
  @pen.line_width = width * @pixel
  @pen.stroke()
}

pub fn Brush.arrow(self, from: Vector, to: Vector, color: Str, width: F64 = 1.5) {
  heading = (to - from).bearing()
  barb = (3.0 + 2.0 * width) * @pixel
  @line([from, to], color, width)
  @line([to - toward(heading - 32.0) * barb, to, to - toward(heading + 32.0) * barb], color, width)
}

// `color` has to be written as #rrggbb.
pub fn Brush.glow(self, at: Vector, radius: F64, color: Str) {
  light = @pen.create_radial_gradient(at.x, at.y, 0, at.x, at.y, radius)
  light.add_color_stop(0, "{color}cc")
  light.add_color_stop(0.35, "{color}44")
  light.add_color_stop(1, "{color}00")
  @pen.fill_style = light
  @pen.fill_rect(at.x - radius, at.y - radius, 2.0 * radius, 2.0 * radius)
}
