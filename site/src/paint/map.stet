// Paints all that moves on the map, over the floes.
import browser
import ../rules/game { Game }
import ./frame { Frame }
import ./geometry { Point }
import ./holes
import ./ice
import ./pen { Pen }

pub fn paint(pen: Pen, canvas: Point, frame: Frame, game: Game, time: F64) {
  pen.reset()
  ice.look_at(pen, frame, canvas)
  for ground in game.sea.grounds {
    holes.paint_ground(pen, frame.place(ground.middle), ground, time)
  }

  holes.paint_den(pen)
  for hole in game.sea.holes {
    holes.paint_hole(pen, frame.place(hole.origin, spread: F64(game.sea.spread)), F64(hole.ice))
  }
}
