// Paints the seals from above: as faces in a hole, and as shadows under the ice.
import browser
import ./geometry { Point, point }
import ./pen { Pen, disc, line, oval, placed }

pub table Look | coat: Str | muzzle: Str | rings: Str | size: F64 {
  mother       | "#66778e" | "#b9c4d2"   | "#d5dde8"  | 1.25
  pup          | "#fffaf0" | "#e6ddcf"   | "#fffaf0"  | 0.85
  young        | "#93a3b8" | "#dde4ec"   | "#f0f4f9"  | 1.1
}

const ink = "#101a2b"

pub fn is_blinking(look: Look, time: F64) -> Bool { (time + 3.0 * look.size).floor_mod(4.3) < 0.14 }

pub fn paint_face(pen: Pen, at: Point, look: Look, time: F64, size: F64 = 1.0) {
  tilt = 0.1 * (time * 1.1 + 9.0 * look.size).sin()
  placed(pen, at, tilt, look.size * size, () => {
    oval(pen, point(0, 0), point(17.5, 16), "rgb(16 40 80 / 0.55)")
    oval(pen, point(0, 0), point(16, 14.5), look.coat)
    oval(pen, point(0, 5.5), point(8.5, 6), look.muzzle)
    oval(pen, point(0, 2.8), point(2.8, 2), ink)
    for side in [-1.0, 1.0] { paint_half_face(pen, side, look, time) }
  })
}

fn paint_half_face(pen: Pen, side: F64, look: Look, time: F64) {
  eye = point(side * 6.8, -3)
  if is_blinking(look, time) {
    line(pen, [eye - point(2.6, 0), eye + point(2.6, 0)], ink, 1.2)
  } else {
    disc(pen, eye, 3.1, ink)
    disc(pen, eye - point(0.9, 1.1), 1.0, "white")
  }

  disc(pen, point(side * 5.0, -9), 1.2, look.rings)
  line(pen, [point(0, 4), point(0, 6.5), point(side * 2.6, 8)], ink, 0.8)
  for whisker in [-1.0, 0.0, 1.0] {
    ends = [point(side * 6.0, 6.0 + whisker), point(side * 15.0, 7.0 + 3.0 * whisker)]
    line(pen, ends, if look == :pup { "#9a9488" } else { "#f2f6fb" }, 0.6)
  }
}
