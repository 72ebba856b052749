// Paints the polar bear from the side, which is the shape that reads best when it's small.
import browser
import ./geometry { Point, point }
import ./pen { Pen, disc, fill, line, oval, placed, stroke }
import ./seals { ink }

const fur = "#fff6dc"
const shaded_fur = "#d9c9a0"

// It's drawn around `at`, over the top of its hole and clear of the name underneath.
pub fn paint(pen: Pen, at: Point, time: F64) {
  placed(pen, at + point(0, -16), 0.0, 1.0 + 0.015 * (1.3 * time).sin(), () => {
    for (top, foot) in [(point(-20, 0), point(-17, 21)), (point(9, 0), point(6, 21))] {
      line(pen, [top, foot, foot + point(3, 0)], ink, 15.0)
      line(pen, [top, foot, foot + point(3, 0)], shaded_fur, 9.0)
    }

    // White fur needs a dark outline to show against the ice.
    disc(pen, point(33, -19), 7.0, ink)
    trace_body(pen)
    stroke(pen, ink, 6.0)
    fill(pen, fur)
    disc(pen, point(33, -19), 4.0, fur)
    disc(pen, point(42, -9), 2.3, ink)
    oval(pen, point(54, -3), point(3.6, 3.2), ink)
  })
}

// From the nose, back over the long neck and the high rump, and forward under the belly.
fn trace_body(pen: Pen) {
  pen.begin_path()
  pen.move_to(54, -5)
  pen.bezier_curve_to(46, -12, 42, -18, 32, -18)
  pen.bezier_curve_to(22, -19, 18, -25, 6, -24)
  pen.bezier_curve_to(-6, -24, -14, -29, -26, -27)
  pen.bezier_curve_to(-44, -24, -45, -4, -41, 8)
  pen.line_to(-42, 26)
  pen.line_to(-28, 26)
  pen.bezier_curve_to(-30, 18, -25, 14, -22, 8)
  pen.bezier_curve_to(-12, 11, 0, 11, 10, 8)
  pen.line_to(17, 26)
  pen.line_to(32, 26)
  pen.bezier_curve_to(27, 18, 25, 10, 26, 2)
  pen.bezier_curve_to(34, 0, 42, 3, 52, 1)
  pen.close_path()
}
