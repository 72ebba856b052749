// Paints the floes from above. They only move at night, so they have a canvas of their own.
import browser
import ./floes { Floe }
import ./frame { Frame }
import ./geometry { Point, noise, point, polar }
import ./pen { Pen, line, oval, placed, polygon, rgb, stroke }

// The seams between the floes have frozen over again, so they're paler than open water.
const seam = "#9dbfdf"

// Makes the pen's units meters, with the frame in the middle of the canvas.
pub fn look_at(pen: Pen, frame: Frame, canvas: Point) {
  scale = frame.scale_in(canvas)
  corner = canvas / 2.0 - frame.middle() * scale
  pen.set_transform(scale, 0, 0, scale, corner.x, corner.y)
}

pub fn paint(pen: Pen, canvas: Point, frame: Frame, floes: [Floe], spread: F64) {
  pen.reset_transform()
  pen.fill_style = seam
  pen.fill_rect(0, 0, canvas.x, canvas.y)
  look_at(pen, frame, canvas)

  reach = canvas / frame.scale_in(canvas) / 2.0 + point(200, 200)
  for index, floe in floes {
    at = floe.middle * (1.0 + spread / 100.0)
    offset = at - frame.middle()
    if offset.x.abs() > reach.x or offset.y.abs() > reach.y { continue }
    placed(pen, at, 0.0, 0.985, () => paint_floe(pen, floe, index))
  }
}

fn paint_floe(pen: Pen, floe: Floe, index: Int) {
  polygon(pen, floe.outline.map(at => at + point(2, 4)), "rgb(52 92 140 / 0.45)")

  shade = rgb(196, 216, 238).toward(rgb(226, 236, 249), noise(index, 3))
  polygon(pen, floe.outline, shade.css())
  stroke(pen, "rgb(255 255 255 / 0.55)", 1.4)

  pen.clip()
  for drift in 0..7 { paint_snowdrift(pen, index * 10 + drift) }
}

// The wind has combed all the snow the same way.
fn paint_snowdrift(pen: Pen, index: Int) {
  wind = -0.35
  at = point(noise(index, 4) - 0.5, noise(index, 5) - 0.5) * 150.0
  length = 14.0 + 30.0 * noise(index, 6)
  oval(pen, at + point(1, 2.5), point(length, 3), "rgb(120 155 205 / 0.10)", angle: wind)
  oval(pen, at, point(length, 2.6), "rgb(255 255 255 / 0.30)", angle: wind)
  speck = at + polar(F64(index), 24.0)
  line(pen, [speck, speck + polar(wind, 4.0)], "rgb(255 255 255 / 0.7)", 1.2)
}
