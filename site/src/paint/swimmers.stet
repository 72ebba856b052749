// Poses the seals in the close-up.
import browser
import math { tau }
import ./geometry { Point, mix, noise, point, ramp }
import ./pen { Pen, oval, placed, rgb, ring }
import ./profile
import ./scene { Scene, turned }
import ./seals { Look }
import ./sky { horizon }

data Painter { pen: Pen, scene: Scene }

pub fn paint(pen: Pen, scene: Scene) {
  if not scene.is_deserted() { Painter { pen, scene }.paint_swimmers() }
}

pub fn paint_waiting_pup(pen: Pen, at: Point, scene: Scene) {
  if scene.game().is_pup_along or scene.is_deserted() { return }
  size = 0.6 + 0.01 * (2.0 * scene.time).sin()
  placed(pen, at, -0.08, size, () => Painter { pen, scene }.paint_seal(:pup, 0.0, 0.0))
}

// This is 0 while the seal hangs upright in its hole, and 1 while it's swimming.
fn Painter.depth(self) -> F64 {
  if @scene.beat.act is not (:swim(_) | :fish(_)) { return 0.0 }
  min(ramp(@scene.part, 0.0, 0.25), ramp(@scene.part, 1.0, 0.75))
}

fn Painter.paint_swimmers(self) {
  (game, depth, part) = (@scene.game(), @depth(), @scene.part)
  (facing, deep) = match @scene.beat.act {
    :swim(swim) => (1.0 - 2.0 * turned(swim, part), point(0, 198))
    :fish(_) =>
      ((3.0 * (tau * part).cos()).clamp(-1.0, 1.0), point(100.0 * (tau * part).sin(), 226))
    else => (1.0, Point {})
  }

  rest = point(if game.is_pup_along { 13.0 } else { 0.0 }, horizon + 22.0)
  @paint_swimmer(Look.of_leader(game), rest.toward(deep, depth), facing)
  if game.is_pup_along {
    @paint_swimmer(:pup, point(-20, horizon + 8.0).toward(deep + point(-46, 34), depth), facing)
  }

  if @scene.beat.act is :scrape(_) { @paint_ice_chips() }
  @paint_bubbles(deep, facing)
}

fn Painter.paint_bubbles(self, swimmer: Point, facing: F64) {
  for bubble in 0..8 {
    risen = (1.3 * @scene.time + noise(bubble, 4)).floor_mod(1.0)
    at = swimmer + point(facing * (40.0 - 130.0 * risen * noise(bubble, 5)), -12.0 - 24.0 * risen)
    ring(@pen, at, 1.0 + 2.0 * risen, rgb(210, 245, 255).css(0.6 * @depth() * (1.0 - risen)), 0.8)
  }
}

fn Painter.paint_swimmer(self, look: Look, at: Point, facing: F64) {
  (depth, time) = (@depth(), @scene.time + look.size)
  sway = mix(2.5 * (1.6 * time).sin(), 7.0 * (11.0 * time).sin(), depth)
  reach = if @scene.beat.act is :scrape(_) { 1.6 + 0.7 * (24.0 * time).sin() } else { 0.0 }

  @pen.save()
  @pen.translate(at.x, at.y + 1.5 * (1.4 * time).sin())

  // In the hole, the mother turns to face her pup.
  @pen.scale(mix(if look == :mother { -1.0 } else { 1.0 }, facing, ramp(depth, 0.0, 0.5)), 1.0)
  placed(@pen, Point {}, mix(-1.45, 0.0, depth), look.length, () => @paint_seal(look, sway, reach))
  @pen.restore()
}

fn Painter.paint_seal(self, look: Look, sway: F64, reach: F64) {
  is_eye_shut = @scene.beat.act == :night or seals.is_blinking(look, @scene.time)
  profile.paint(@pen, look, sway, reach, is_eye_shut)
}

fn Painter.paint_ice_chips(self) {
  for chip in 0..18 {
    flown = (2.0 * @scene.part + noise(chip, 1)).floor_mod(1.0)
    at = point(
      18.0 + 60.0 * flown * (noise(chip, 2) - 0.2),
      horizon - 110.0 * flown * (0.9 - flown),
    )
    oval(@pen, at, point(3.0, 1.8) * (1.2 - flown), "white", angle: F64(chip))
  }
}
