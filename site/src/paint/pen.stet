// Short ways to draw the shapes that every picture uses.
import browser
import math { tau }
import ./geometry { Point, point }

pub type Pen = CanvasRenderingContext2D

pub data Color { red: F64, green: F64, blue: F64 }
pub Color is vector

pub fn rgb(red: F64, green: F64, blue: F64) -> Color { Color { red, green, blue } }

pub fn Color.toward(self, other: Color, part: F64) -> Color { self + (other - self) * part }

pub fn Color.css(self, opacity: F64 = 1.0) -> Text {
  "rgb({@red.round()} {@green.round()} {@blue.round()} / {opacity.to_fixed(3)})"
}

// Gives a canvas one pixel for each of the screen's, and returns its size.
pub fn sharpen(canvas: HTMLCanvasElement) -> Point {
  ratio = min(window.device_pixel_ratio, 2.0)
  width = (F64(canvas.client_width) * ratio).to_int_clamped(1, 8192)
  height = (F64(canvas.client_height) * ratio).to_int_clamped(1, 8192)
  if canvas.width != width { canvas.width = width }
  if canvas.height != height { canvas.height = height }
  point(F64(width), F64(height))
}

pub fn disc(pen: Pen, at: Point, radius: F64, color: Str) {
  oval(pen, at, point(radius, radius), color)
}

pub fn oval(pen: Pen, at: Point, radii: Point, color: Str, angle: F64 = 0.0) {
  pen.begin_path()
  pen.ellipse(at.x, at.y, max(radii.x, 0.0), max(radii.y, 0.0), angle, 0, tau)
  fill(pen, color)
}

pub fn ring(pen: Pen, at: Point, radius: F64, color: Str, width: F64) {
  pen.begin_path()
  pen.arc(at.x, at.y, max(radius, 0.0), 0, tau)
  stroke(pen, color, width)
}

// A disc that fades away toward its edge.
pub fn glow(pen: Pen, at: Point, radius: F64, color: Color, opacity: F64, core: F64 = 0.0) {
  fade = pen.create_radial_gradient(at.x, at.y, radius * core, at.x, at.y, radius)
  fade.add_color_stop(0, color.css(opacity))
  fade.add_color_stop(1, color.css(0.0))
  pen.fill_style = fade
  pen.fill_rect(at.x - radius, at.y - radius, 2.0 * radius, 2.0 * radius)
}

pub fn line(pen: Pen, points: [Point], color: Str, width: F64) {
  trace_path(pen, points)
  stroke(pen, color, width)
}

pub fn polygon(pen: Pen, points: [Point], color: Str) {
  trace_path(pen, points)
  pen.close_path()
  fill(pen, color)
}

pub fn trace_path(pen: Pen, points: [Point]) {
  pen.begin_path()
  for at in points { pen.line_to(at.x, at.y) }
}

pub fn fill(pen: Pen, color: Str) {
  pen.fill_style = color
  pen.fill()
}

pub fn stroke(pen: Pen, color: Str, width: F64) {
  pen.stroke_style = color
  pen.line_width = width
  pen.line_cap = :round
  pen.line_join = :round
  pen.stroke()
}

// Draws something in a space of its own, which is moved, turned and scaled.
pub fn placed(pen: Pen, at: Point, angle: F64, scale: F64, draw: fn()) {
  pen.save()
  pen.translate(at.x, at.y)
  pen.rotate(angle)
  pen.scale(scale, scale)
  draw()
  pen.restore()
}

pub fn dashed(pen: Pen, dash: F64, space: F64, offset: F64, draw: fn()) {
  pen.save()
  pen.set_line_dash([dash, space])
  pen.line_dash_offset = -offset
  draw()
  pen.restore()
}
