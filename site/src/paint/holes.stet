// Paints the breathing holes, the den and the fishing grounds from above.
import browser
import math { pi, tau }
import ../rules/sea { Ground, ground_radius, shut_ice }
import ./geometry { Point, mix, noise, point, polar }
import ./pen { Pen, dashed, disc, glow, line, oval, placed, polygon, rgb, ring, stroke }

const radius = 17.0

// `ice` is in steps, and has a fraction while the hole is freezing or being scraped.
pub fn paint_hole(pen: Pen, at: Point, ice: F64, is_on_pups_map: Bool) {
  frozen = ice / F64(shut_ice)
  if frozen >= 1.0 { return paint_scar(pen, at) }

  disc(pen, at + point(1, 2), radius + 5.0, "rgb(70 110 165 / 0.3)")
  disc(pen, at, radius + 4.0, if is_on_pups_map { "#ffc14d" } else { "#fbfdff" })
  disc(pen, at, radius, "#9fcbe6")
  for step in 1..ice.ceil().to_int_clamped() {
    ring(pen, at, radius * (1.0 - F64(step) / F64(shut_ice)), "rgb(255 255 255 / 0.7)", 0.8)
  }

  disc(pen, at, radius * (1.0 - frozen), "#0a2342")
  paint_gauge(pen, at, ice.round().to_int_clamped())
}

// The ring round a hole has a part for each step of ice, and the hole shuts when it's full.
fn paint_gauge(pen: Pen, at: Point, ice: Int) {
  part = tau / F64(shut_ice)
  for step in 0..shut_ice {
    start = F64(step) * part - pi / 2.0
    pen.begin_path()
    pen.arc(at.x, at.y, radius + 9.0, start + 0.14, start + part - 0.14)
    stroke(pen, if step < ice { gauge_color(ice) } else { "rgb(70 110 165 / 0.2)" }, 4.0)
  }
}

table gauge_color(ice: Int) -> Str {
  4..=5 => "#d6304a"
  3     => "#8a4fc0"
  else  => "#3f76b8"
}

fn paint_scar(pen: Pen, at: Point) {
  disc(pen, at, radius, "rgb(255 255 255 / 0.55)")
  ring(pen, at, radius, "rgb(110 145 190 / 0.45)", 1.0)
  for arm in 0..3 {
    reach = polar(F64(arm) * pi / 3.0 + pi / 2.0, 10.0)
    line(pen, [at - reach, at + reach], "rgb(110 145 190 / 0.7)", 1.5)
  }
}

// The den is dug into the snow that has drifted against an iceberg.
pub fn paint_den(pen: Pen) {
  oval(pen, point(4, 2), point(50, 42), "rgb(80 120 180 / 0.22)")
  oval(pen, point(0, -3), point(48, 40), "#f4f8fe")
  polygon(
    pen,
    [
      point(-46, -22), point(-34, -52), point(-24, -44), point(-10, -70), point(6, -50),
      point(16, -56), point(34, -32), point(-6, -36),
    ],
    "#e9f8ff",
  )
  stroke(pen, "rgb(80 140 190 / 0.45)", 1.0)
  polygon(
    pen,
    [point(-10, -70), point(6, -50), point(8, -35), point(-12, -35), point(-5, -50)],
    "#8fcdea",
  )
  polygon(pen, [point(16, -56), point(34, -32), point(17, -34)], "#74b6dc")
  polygon(pen, [point(-34, -52), point(-24, -44), point(-22, -31), point(-33, -27)], "#a9dbf1")
}

// A ground shows through the ice as a green glow, with one shadow for each fish.
pub fn paint_ground(pen: Pen, at: Point, ground: Ground, time: F64) {
  reach = F64(ground_radius)
  glow(pen, at, reach + 10.0, rgb(30, 175, 165), 0.42, core: 0.55)
  dashed(pen, 1.0, 7.0, 0.0, () => ring(pen, at, reach, "rgb(10 110 115 / 0.7)", 1.8))
  paint_ground_name(pen, at, ground)

  for fish in 0..ground.fish {
    angle = F64(fish) * 2.4 + time * mix(0.18, 0.3, noise(fish, 1))
    place = at + polar(angle, mix(38.0, 62.0, noise(fish, 2)))
    wiggle = 0.18 * (time * 5.0 + F64(fish)).sin()
    placed(pen, place, angle + pi / 2.0 + wiggle, 1.0, () => paint_fish(pen, "rgb(8 85 100 / 0.7)"))
  }
}

pub fn paint_ground_name(pen: Pen, at: Point, ground: Ground) {
  paint_arched(pen, at, F64(ground_radius) + 7.0, ground.name.upper_ascii())
}

pub fn paint_fish(pen: Pen, color: Str) {
  oval(pen, point(1, 0), point(7, 2.7), color)
  polygon(pen, [point(-5.5, 0), point(-11, -3.4), point(-9.5, 0), point(-11, 3.4)], color)
}

fn paint_arched(pen: Pen, middle: Point, arch_radius: F64, text: Str) {
  pen.font = "600 12px ui-monospace, Menlo, Consolas, monospace"
  pen.text_align = :center
  pen.fill_style = "#0b6870"
  for i in 0..text.size {
    angle = (F64(i) - F64(text.size - 1) / 2.0) * 0.115
    at = middle + polar(angle - pi / 2.0, arch_radius)
    placed(pen, at, angle, 1.0, () => pen.fill_text(text[i..i + 1], 0, 0))
  }
}
