// Paints a seal from the side. It faces right, and is about 100 units long.
import browser
import ./geometry { mix, noise, point }
import ./pen { Pen, disc, fill, line, oval, placed, stroke }
import ./seals { Look, ink }

// `sway` bends the tail, and `reach` swings the front flipper forward.
pub fn paint(pen: Pen, look: Look, sway: F64, reach: F64, is_eye_shut: Bool) {
  for spread in [-0.35, 0.3] {
    placed(pen, point(-43, sway), spread - 0.05 * sway, 1.0, () => {
      oval(pen, point(-8, 0), point(11, 4), look.flippers)
    })
  }

  trace_body(pen, sway)
  fill(pen, look.coat)
  pen.save()
  pen.clip()
  oval(pen, point(6, 19), point(50, 12), look.muzzle)
  paint_rings(pen, look)
  pen.restore()

  placed(
    pen,
    point(17, 9),
    2.5 - reach,
    1.0,
    () => oval(pen, point(7, 0), point(10, 4), look.flippers),
  )
  paint_face(pen, is_eye_shut)
}

fn trace_body(pen: Pen, sway: F64) {
  pen.begin_path()
  pen.move_to(53, 0)
  pen.bezier_curve_to(53, -4, 50, -5, 48, -7)
  pen.bezier_curve_to(44, -15, 34, -15, 26, -14)
  pen.bezier_curve_to(0, -24, -26, -16, -45, sway - 3.0)
  pen.line_to(-45, sway + 3.0)
  pen.bezier_curve_to(-24, 20, 10, 24, 32, 11)
  pen.bezier_curve_to(42, 7, 53, 7, 53, 0)
}

// These pale rings give the ringed seal her name.
fn paint_rings(pen: Pen, look: Look) {
  for i in 0..14 {
    x = -30.0 + 4.0 * F64(i)
    y = -11.0 + 6.5 * F64(i % 3) + 2.0 * noise(i, 2)
    pen.begin_path()
    pen.ellipse(x, y, mix(2.4, 3.8, noise(i, 3)), 2, 0, 0, 5.6)
    stroke(pen, look.rings, 0.9)
  }
}

fn paint_face(pen: Pen, is_eye_shut: Bool) {
  eye = point(41, -5)
  if is_eye_shut {
    line(pen, [eye - point(2.8, 0), eye + point(0, 1.2), eye + point(2.8, 0)], ink, 1.1)
  } else {
    disc(pen, eye, 3.1, ink)
    disc(pen, eye + point(0.9, -1), 1.0, "white")
  }

  oval(pen, point(52, -1.6), point(1.9, 2.3), ink)
  line(pen, [point(51.5, 2.6), point(48, 3.6), point(45, 2.8)], ink, 0.7)
  for whisker in [0.0, 1.0, 2.0] {
    line(pen, [point(48, 1), point(38.0 + 3.0 * whisker, 6.0 + 2.5 * whisker)], "#ffffffb0", 0.5)
  }
}
