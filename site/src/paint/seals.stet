// Paints the seals from above: as faces in a hole, and as shadows under the ice.
import browser
import ../rules/game { Game }
import ./geometry { Point, point }
import ./pen { Pen, disc, fill, line, oval, placed }

// `size` scales a seal on the map, and `length` scales it in the close-up.
pub table Look | coat: Str | muzzle: Str | rings: Str | flippers: Str | size: F64 | length: F64 {
  mother       | "#66778e" | "#b9c4d2"   | "#d5dde8"  | "#4b5a70"     | 1.25      | 1.05
  pup          | "#fffaf0" | "#e6ddcf"   | "#fffaf0"  | "#cfc5b5"     | 0.85      | 0.6
  young        | "#93a3b8" | "#dde4ec"   | "#f0f4f9"  | "#6d7e95"     | 1.1       | 0.92
}

pub fn Look.of_leader(game: Game) -> Look {
  if game.season == :alone { :young } else { :mother }
}

pub const ink = "#101a2b"

pub fn is_blinking(look: Look, time: F64) -> Bool { (time + 3.0 * look.size).floor_mod(4.3) < 0.14 }

pub fn paint_face(pen: Pen, at: Point, look: Look, time: F64) {
  tilt = 0.1 * (time * 1.1 + 9.0 * look.size).sin()
  placed(pen, at, tilt, look.size, () => {
    oval(pen, point(0, 0), point(17.5, 16), "rgb(16 40 80 / 0.55)")
    oval(pen, point(0, 0), point(16, 14.5), look.coat)
    oval(pen, point(0, 5.5), point(8.5, 6), look.muzzle)
    oval(pen, point(0, 2.8), point(2.8, 2), ink)
    for side in [-1.0, 1.0] { paint_half_face(pen, side, look, time) }
  })
}

fn paint_half_face(pen: Pen, side: F64, look: Look, time: F64) {
  eye = point(side * 6.8, -3)
  if is_blinking(look, time) {
    line(pen, [eye - point(2.6, 0), eye + point(2.6, 0)], ink, 1.2)
  } else {
    disc(pen, eye, 3.1, ink)
    disc(pen, eye - point(0.9, 1.1), 1.0, "white")
  }

  disc(pen, point(side * 5.0, -9), 1.2, look.rings)
  line(pen, [point(0, 4), point(0, 6.5), point(side * 2.6, 8)], ink, 0.8)
  for whisker in [-1.0, 0.0, 1.0] {
    ends = [point(side * 6.0, 6.0 + whisker), point(side * 15.0, 7.0 + 3.0 * whisker)]
    line(pen, ends, if look == :pup { "#9a9488" } else { "#f2f6fb" }, 0.6)
  }
}

// A swimmer is seen through the ice, so it's only a shape.
pub fn paint_shadow(pen: Pen, at: Point, heading: F64, look: Look, time: F64) {
  sway = 5.0 * (time * 13.0 + 4.0 * look.size).sin()
  color = if look == :pup { "#b9822c" } else { "#2a4a78" }
  placed(pen, at, heading, look.size, () => {
    pen.begin_path()
    pen.move_to(25, 0)
    pen.bezier_curve_to(24, -7, 16, -6, 11, -8)
    pen.bezier_curve_to(-2, -13, -13, -7, -23, sway - 2.0)
    pen.line_to(-23, sway + 2.0)
    pen.bezier_curve_to(-13, 7, -2, 13, 11, 8)
    pen.bezier_curve_to(16, 6, 24, 7, 25, 0)
    fill(pen, color)
    for side in [-1.0, 1.0] {
      oval(pen, point(4, side * 11.0), point(6, 2.4), color, angle: -0.7 * side)
      oval(pen, point(-27, 1.3 * sway + side * 3.0), point(6.5, 2.5), color, angle: -0.5 * side)
    }
  })
}
