// Paints all that moves on the map, over the floes.
import browser
import math { pi, tau }
import ../rules/offer
import ../rules/sea { den }
import ../rules/seal { Swim }
import ../rules/sight
import ./bear
import ./fog
import ./frame { Frame }
import ./geometry { Point, noise, point, polar, ramp }
import ./holes
import ./ice
import ./layout { Layout }
import ./pen { Pen, dashed, disc, line, ring }
import ./scene { Scene, along, turned }
import ./seals { Look }
import ./weather

const gold = "#f0a422"

data Painter { pen: Pen, layout: Layout, scene: Scene }

pub fn paint(pen: Pen, canvas: Point, frame: Frame, scene: Scene, aim: Int?) {
  layout = Layout.during(frame, scene)
  painter = Painter { pen, layout, scene }
  pen.reset()
  ice.look_at(pen, frame, canvas)
  fog.paint(pen, layout, scene.game())
  painter.paint_grounds()
  holes.paint_den(pen)
  weather.paint_light(pen, frame, scene)
  painter.paint_routes()
  if scene.beat.act == :rest and scene.game().is_under_way() {
    painter.paint_breath()
    if aim is some(hole) { painter.paint_way(hole) }
  }

  painter.paint_holes()
  painter.paint_bear()
  painter.paint_seals()
  weather.paint_snow(pen, frame, scene)
}

fn Painter.paint_grounds(self) {
  for i, ground in @scene.game().sea.grounds {
    if sight.is_ground_in_sight(@scene.game(), i) {
      holes.paint_ground(@pen, @layout.ground(ground), ground, @scene.time)
    }
  }
}

fn Painter.paint_holes(self) {
  game = @scene.game()
  for hole in 0..game.sea.holes.size {
    if sight.is_in_sight(game, hole) {
      holes.paint_hole(@pen, @layout.hole(hole), @scene.ice(hole), game.pup.knows(hole))
    }
  }
}

// The grounds' names are painted again, in case the bear is over one.
fn Painter.paint_bear(self) {
  hole = @scene.game().bear_hole() else return
  bear.paint(@pen, @layout.hole(hole), @scene.time)
  for i, ground in @scene.game().sea.grounds {
    if sight.is_ground_in_sight(@scene.game(), i) {
      holes.paint_ground_name(@pen, @layout.ground(ground), ground)
    }
  }
}

fn Painter.paint_routes(self) {
  for route in @scene.game().routes {
    paint_route(@pen, @layout.hole(route.low), @layout.hole(route.high))
  }
}

fn paint_route(pen: Pen, from: Point, to: Point) {
  line(pen, [from, to], "rgb(255 214 120 / 0.4)", 9.0)
  line(pen, [from, to], gold, 3.0)
}

// This circle is as far as the swimmers can go on one breath.
fn Painter.paint_breath(self) {
  game = @scene.game()
  (at, reach) = (@layout.hole(game.leader().at), F64(game.breath()))
  if game.season == :nursing { disc(@pen, at, reach, "rgb(255 255 255 / 0.16)") }
  dashed(
    @pen,
    10.0,
    9.0,
    @scene.time * 5.0,
    () => ring(@pen, at, reach, "rgb(72 120 190 / 0.85)", 1.6),
  )
}

fn Painter.paint_way(self, hole: Int) {
  game = @scene.game()
  offered = offer.offer(game, hole)
  start = @layout.hole(game.leader().at)
  points: List<Point> = match offered {
    :here | :shut | :bear_there | :out_of_sight => return
    :travel(course) => [start] + course.holes.map(stop => @layout.hole(stop))
    :attempt(swim, _) => [start, start.toward(@layout.hole(hole), swim.part_reached())]
  }

  color = if offered is :travel(_) and offered.cost() <= game.strength {
    "#14386b"
  } else {
    "#d6304a"
  }

  dashed(@pen, 0.1, 11.0, @scene.time * 30.0, () => line(@pen, points, color, 5.5))
  if offered is :attempt(_, _) { ring(@pen, points[1], 8.0, color, 3.0) }
}

fn Painter.paint_seals(self) {
  game = @scene.game()
  if @scene.is_deserted() { return }

  look = Look.of_leader(game)
  at = @layout.hole(game.leader().at)
  if game.season != :alone and not game.is_pup_along {
    seals.paint_face(@pen, @layout.hole(den) + point(-35, 8), :pup, @scene.time)
  }

  match @scene.beat.act {
    :swim(swim) => @paint_swim(swim, look)
    :fish(_) => @paint_dive(at, look)
    else => {
      if @scene.beat.act is :scrape(_) { @paint_ice_chips(at) }
      seals.paint_face(@pen, at, look, @scene.time)
      if game.is_pup_along {
        seals.paint_face(@pen, at + point(22, 14), :pup, @scene.time)
      }
    }
  }
}

fn Painter.paint_swim(self, swim: Swim, look: Look) {
  (from, to, part) = (@layout.hole(swim.from), @layout.hole(swim.to), @scene.part)
  at = from.toward(to, along(swim, part))
  heading = (to - from).angle() + pi * turned(swim, part)
  if @scene.game().is_pup_along {
    if swim.arrives() { paint_route(@pen, from, at) }
    seals.paint_shadow(@pen, at + polar(heading + 2.2, 24.0), heading, :pup, @scene.time)
  }

  ring(@pen, from, 20.0 + 40.0 * part, "rgb(255 255 255 / {1.0 - ramp(part, 0.0, 0.6)})", 2.5)
  seals.paint_shadow(@pen, at, heading, look, @scene.time)
}

// She circles once under the hole.
fn Painter.paint_dive(self, hole: Point, look: Look) {
  part = @scene.part
  angle = tau * 1.2 * ramp(part, 0.0, 1.0)
  at = hole + polar(angle, 46.0 * min(ramp(part, 0.0, 0.25), ramp(part, 1.0, 0.75)))
  seals.paint_shadow(@pen, at, angle + pi / 2.0, look, @scene.time)
  if @scene.game().is_pup_along { seals.paint_face(@pen, hole, :pup, @scene.time) }
}

fn Painter.paint_ice_chips(self, hole: Point) {
  for chip in 0..16 {
    flown = (@scene.part * 2.0 + noise(chip, 1)).floor_mod(1.0)
    at = hole + polar(F64(chip) * 2.4, 18.0 + 30.0 * flown)
    disc(@pen, at, 3.6 * (1.0 - flown), if chip % 2 == 0 { "white" } else { "#6fa8d6" })
  }
}
