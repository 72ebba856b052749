// From spring on, the map is the young seal's own. It's dark wherever the seal has never been.
import browser
import ../rules/game { Game }
import ../rules/sight
import ./geometry { Point }
import ./layout { Layout }
import ./pen { Pen, glow, rgb }
import ./weather { reach }

// This cuts the known places out of the dark, so it has to be the first thing on its canvas.
pub fn paint(pen: Pen, layout: Layout, game: Game) {
  if game.season == :nursing { return }

  pen.fill_style = "rgb(6 24 62 / 0.88)"
  pen.fill_rect(-reach, -reach, 2.0 * reach, 2.0 * reach)
  pen.global_composite_operation = :destination_out

  for hole in 0..game.sea.holes.size {
    at = layout.hole(hole)
    if game.pup.knows(hole) {
      clear(pen, at, 125.0, 1.0)
      if game.sea.ground_under(hole) is some(ground) {
        clear(pen, layout.ground(game.sea.grounds[ground]), 140.0, 0.9)
      }
    } else if sight.is_in_sight(game, hole) {
      clear(pen, at, 70.0, 0.6)
    }
  }

  for route in game.routes {
    (from, to) = (layout.hole(route.low), layout.hole(route.high))
    for step in 1..6 { clear(pen, from.toward(to, F64(step) / 6.0), 60.0, 0.5) }
  }

  pen.global_composite_operation = :source_over
}

fn clear(pen: Pen, at: Point, radius: F64, strength: F64) {
  glow(pen, at, radius, rgb(0, 0, 0), strength, core: 0.4)
}
