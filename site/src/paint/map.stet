// Paints all that moves on the map, over the floes.
import browser
import ../rules/game { Game }
import ../rules/offer
import ../rules/sea { den }
import ./frame { Frame }
import ./geometry { Point, point }
import ./holes
import ./ice
import ./pen { Pen, dashed, disc, line, ring }
import ./seals

const gold = "#f0a422"

data MapPainter { frame: Frame, game: read Game, spread: F64, time: F64 }

fn MapPainter.hole(self, hole: Int) -> Point {
  @frame.place(@game.sea.holes[hole].origin, spread: @spread)
}

pub fn paint(pen: Pen, canvas: Point, frame: Frame, game: Game, aim: Int?, time: F64) {
  map = MapPainter { frame, game, spread: F64(game.sea.spread), time }
  pen.reset()
  ice.look_at(pen, frame, canvas)
  for ground in game.sea.grounds {
    holes.paint_ground(pen, frame.place(ground.middle), ground, time)
  }

  holes.paint_den(pen)
  map.paint_routes(pen)
  map.paint_breath(pen)
  if aim is some(hole) { map.paint_way(pen, hole) }
  for i, hole in game.sea.holes {
    holes.paint_hole(pen, map.hole(i), F64(hole.ice), game.pup.knows(i))
  }

  map.paint_seals(pen)
}

fn MapPainter.paint_routes(self, pen: Pen) {
  for route in @game.routes {
    ends = [@hole(route.low), @hole(route.high)]
    line(pen, ends, "rgb(255 214 120 / 0.45)", 9.0)
    line(pen, ends, gold, 3.0)
  }
}

// This circle is as far as the swimmers can go on one breath.
fn MapPainter.paint_breath(self, pen: Pen) {
  (at, reach) = (@hole(@game.leader().at), F64(@game.breath()))
  disc(pen, at, reach, "rgb(255 255 255 / 0.13)")
  dashed(pen, 10.0, 9.0, @time * 5.0, () => ring(pen, at, reach, "rgb(30 70 130 / 0.45)", 1.6))
}

fn MapPainter.paint_way(self, pen: Pen, hole: Int) {
  offered = offer.offer(@game, hole)
  color = if offered.cost() <= @game.strength { "#14386b" } else { "#d6304a" }
  start = @hole(@game.leader().at)
  points: List<Point> = match offered {
    :here | :shut => return
    :travel(course) => [start] + course.holes.map(stop => @hole(stop))
    :attempt(swim, _) => [start, start.toward(@hole(hole), swim.part_reached())]
  }

  dashed(pen, 0.1, 11.0, @time * 30.0, () => line(pen, points, color, 5.5))
  if offered is :attempt(_, _) { ring(pen, points[1], 8.0, color, 3.0) }
}

fn MapPainter.paint_seals(self, pen: Pen) {
  at = @hole(@game.leader().at)
  seals.paint_face(pen, at, :mother, @time)
  pup_at = if @game.is_pup_along { at + point(22, 14) } else { @hole(den) + point(-35, 8) }
  seals.paint_face(pen, pup_at, :pup, @time)
}
