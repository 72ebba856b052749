// Paints the sky of the close-up, where the sun climbs a little higher each day.
import browser
import ./geometry { Point, mix, noise, point, ramp }
import ./pen { Color, Pen, disc, glow, polygon, rgb }
import ./scene { Scene }

pub const horizon = 122.0

// This goes from 0 in the polar night to 1 in spring.
fn brightness(scene: Scene) -> F64 {
  game = scene.game()
  if game.season == :spring or game.ending == :survived { return 1.0 }
  0.85 * F64(game.day - 1) / F64(game.last_day())
}

// The picture runs `half_width` to each side of zero.
pub fn paint(pen: Pen, half_width: F64, scene: Scene) {
  (spring, night) = (brightness(scene), scene.darkness())
  top = rgb(22, 38, 96).toward(rgb(58, 124, 204), spring).toward(rgb(4, 9, 30), night)
  low = rgb(244, 160, 150).toward(rgb(255, 232, 196), spring).toward(rgb(22, 48, 92), night)
  air = pen.create_linear_gradient(0, 10, 0, horizon)
  air.add_color_stop(0, top.css())
  air.add_color_stop(0.55, top.toward(low, 0.35).css())
  air.add_color_stop(1, low.css())
  pen.fill_style = air
  pen.fill_rect(-half_width, 0, 2.0 * half_width, horizon + 1.0)

  starlight = ramp(night + 0.5 * (1.0 - spring), 0.15, 1.1)
  paint_stars(pen, half_width, starlight, scene.time)
  paint_aurora(pen, half_width, starlight, scene.time)

  sun = point(0.62 * half_width, mix(112.0, 58.0, spring) + 90.0 * night)
  glow(pen, sun, 75.0, rgb(255, 214, 160), 0.7 * (1.0 - night))
  disc(pen, sun, 10.0, "#fff5da")
  paint_mountains(pen, half_width, 1, 42.0, top.toward(low, 0.5).toward(rgb(200, 205, 240), 0.15))
  paint_mountains(pen, half_width, 2, 22.0, top.toward(rgb(120, 135, 190), 0.55 - 0.4 * night))
}

fn paint_stars(pen: Pen, half_width: F64, opacity: F64, time: F64) {
  for star in 0..60 {
    at = point(mix(-half_width, half_width, noise(star, 7)), 85.0 * noise(star, 8))
    twinkle = 0.7 + 0.3 * (2.0 * time + F64(star)).sin()
    disc(pen, at, mix(0.4, 1.0, noise(star, 9)), rgb(255, 255, 255).css(opacity * twinkle))
  }
}

// The aurora is a curtain of thin upright rays, whose hem ripples.
fn paint_aurora(pen: Pen, half_width: F64, opacity: F64, time: F64) {
  ray = pen.create_linear_gradient(0, -52, 0, 4)
  ray.add_color_stop(0, "rgb(150 90 230 / 0)")
  ray.add_color_stop(0.55, "rgb(80 210 190 / 0.35)")
  ray.add_color_stop(0.9, "rgb(110 255 180 / 0.85)")
  ray.add_color_stop(1, "rgb(110 255 180 / 0)")

  for i in 0..(half_width / 1.5).to_int_clamped() {
    x = 3.0 * F64(i) - half_width
    pen.save()
    pen.translate(
      x,
      62.0 + 11.0 * (0.017 * x + 0.3 * time).sin() + 4.0 * (0.05 * x - 0.5 * time).sin(),
    )
    pen.global_alpha =
      opacity * (0.32 + 0.2 * (0.021 * x - 0.4 * time).sin() + 0.07 * (0.3 * x + time).sin())
    pen.fill_style = ray
    pen.fill_rect(0, -52, 6, 56)
    pen.restore()
  }
}

fn paint_mountains(pen: Pen, half_width: F64, salt: Int, height: F64, color: Color) {
  peaks = (half_width / 26.0).to_int_clamped() + 2
  var ridge: List<Point> = [point(-half_width - 60.0, horizon + 1.0)]
  for peak in -peaks..=peaks {
    rise = height * mix(0.25, 1.0, noise(peak, salt)) * (if peak % 2 == 0 { 1.0 } else { 0.55 })
    ridge.push(point(26.0 * (F64(peak) + 0.6 * noise(peak, 5)), horizon - rise))
  }

  polygon(pen, ridge + [point(half_width + 60.0, horizon + 1.0)], color.css())
}
