// A canvas to paint one frame on, with the few strokes that every picture here is made of.
import browser
import math { tau }
import ./color { Color, Tone, between }

pub data Point { x: F64, y: F64 }

pub fn Point.toward(self, other: Point, share: F64) -> Point {
  Point { x: between(@x, other.x, share), y: between(@y, other.y, share) }
}

// The sizes are the picture's, in CSS pixels, and `time` is in seconds. The picture can be taller
// than the canvas, which then leaves off its top.
pub data Brush { pen: CanvasRenderingContext2D, width: F64, height: F64, time: F64, dusk: F64 }

// Converts a point that's given in shares of the picture's width and height.
pub fn Brush.pixels(self, point: Point) -> Point {
  Point { x: point.x * @width, y: point.y * @height }
}

// The length that things are measured in, so that they keep their shapes on any screen.
pub fn Brush.unit(self) -> F64 { min(@width * 1.15, @height * 1.1) / 1000.0 }

pub fn Brush.tone(self, tone: Tone, opacity: F64 = 1.0) -> Text { tone.at(@dusk).css(opacity) }

pub fn Brush.oval(self, x: F64, y: F64, half_width: F64, half_height: F64, color: Str) {
  @pen.fill_style = color
  @pen.begin_path()
  @pen.ellipse(x, y, half_width, half_height, 0, 0, tau)
  @pen.fill()
}

pub fn Brush.ring(self, center: Point, half_width: F64, half_height: F64, color: Str) {
  @pen.stroke_style = color
  @pen.begin_path()
  @pen.ellipse(center.x, center.y, half_width, half_height, 0, 0, tau)
  @pen.stroke()
}

pub fn Brush.polygon(self, corners: [(F64, F64)], color: Str) {
  @pen.fill_style = color
  @pen.begin_path()
  for (x, y) in corners { @pen.line_to(x, y) }

  @pen.fill()
}

pub fn Brush.line(self, points: [(F64, F64)], thickness: F64, color: Str) {
  @pen.stroke_style = color
  @pen.line_width = thickness
  @pen.begin_path()
  for (x, y) in points { @pen.line_to(x, y) }

  @pen.stroke()
}

// A soft patch of light. `squash` is its height as a share of its width.
pub fn Brush.glow(self, center: Point, radius: F64, color: Color, opacity: F64, squash: F64 = 1.0) {
  fade = @pen.create_radial_gradient(0, 0, 0, 0, 0, radius)
  fade.add_color_stop(0, color.css(opacity))
  fade.add_color_stop(0.4, color.css(opacity * 0.45))
  fade.add_color_stop(1, color.css(0.0))
  @pen.save()
  @pen.translate(center.x, center.y)
  @pen.scale(1, squash)
  @pen.fill_style = fade
  @pen.fill_rect(-radius, -radius, radius * 2.0, radius * 2.0)
  @pen.restore()
}

// Fills the picture's whole width between two heights. Each stop is a share of the way down.
pub fn Brush.wash(self, top: F64, bottom: F64, stops: [(F64, Color)]) {
  fade = @pen.create_linear_gradient(0, top, 0, bottom)
  for (share, color) in stops { fade.add_color_stop(share, color.css()) }

  @pen.fill_style = fade
  @pen.fill_rect(-20, top, @width + 40.0, bottom - top)
}

// A number from 0 to 1 that looks random, but is the same in every frame.
pub fn scatter(item: Int, trait_number: Int) -> F64 {
  ((F64(item) * 12.9898 + F64(trait_number) * 78.233).sin() * 43758.5453).floor_mod(1.0)
}

// Rises smoothly from 0 to 1 as `value` goes from `start` to `end`.
pub fn ramp(value: F64, start: F64, end: F64) -> F64 {
  share = ((value - start) / (end - start)).clamp(0.0, 1.0)
  share * share * (3.0 - 2.0 * share)
}
