// Paints the light and the falling snow on the map.
import browser
import ./frame { Frame }
import ./geometry { mix, noise, point }
import ./pen { Pen, line, rgb }
import ./scene { Scene }

// The canvas may show more than the frame, so the weather covers this many meters each way.
pub const reach = 3000.0

pub fn paint_light(pen: Pen, frame: Frame, scene: Scene) {
  darkness = scene.darkness()
  dusk = rgb(110, 90, 215).toward(rgb(10, 22, 66), darkness * darkness)
  wash = pen.create_linear_gradient(0, frame.corner.y, 0, frame.corner.y + frame.size.y)
  wash.add_color_stop(0, dusk.css(mix(0.04, 0.74, darkness.pow(1.4))))
  wash.add_color_stop(
    1,
    rgb(255, 130, 170).toward(dusk, darkness).css(mix(0.02, 0.66, darkness.pow(1.6))),
  )
  pen.fill_style = wash
  pen.fill_rect(-reach, -reach, 2.0 * reach, 2.0 * reach)
}

pub fn paint_snow(pen: Pen, frame: Frame, scene: Scene) {
  (gale, field) = (scene.gale(), frame.size * 1.6)
  streak = point(1.0, -0.35) * (0.1 + 60.0 * gale)
  for flake in 0..(70.0 + 200.0 * gale).to_int_clamped() {
    blown = mix(14.0, 38.0, noise(flake, 3))
      * (scene.time + if gale > 0.0 { 60.0 * scene.part } else { 0.0 })
    at = frame.middle()
      - field / 2.0
      + point(
        (noise(flake, 1) * field.x + blown).floor_mod(field.x),
        (noise(flake, 2) * field.y - 0.35 * blown).floor_mod(field.y),
      )

    line(pen, [at, at + streak], "rgb(255 255 255 / 0.7)", mix(1.4, 3.0, noise(flake, 4)))
  }
}
