// From spring on, the map is the young seal's own. It's dark wherever the seal has never been.
import browser
import ../rules/offer
import ./frame { Frame }
import ./geometry { Point }
import ./pen { Pen, glow, rgb }
import ./scene { Scene }
import ./weather { reach }

// This cuts the known places out of the dark, so it has to be the first thing on its canvas.
pub fn paint(pen: Pen, frame: Frame, scene: Scene) {
  game = scene.game()
  if game.season == :nursing { return }

  pen.fill_style = "rgb(6 24 62 / 0.88)"
  pen.fill_rect(-reach, -reach, 2.0 * reach, 2.0 * reach)
  pen.global_composite_operation = :destination_out

  places = game.sea.holes.map(hole => frame.place(hole.origin, spread: scene.spread()))
  for hole, at in places {
    if game.pup.knows(hole) {
      clear(pen, at, 125.0, 1.0)
      if game.sea.ground_under(hole) is some(ground) {
        clear(pen, frame.place(game.sea.grounds[ground].middle), 140.0, 0.9)
      }
    } else if offer.is_in_sight(game, hole) {
      clear(pen, at, 70.0, 0.6)
    }
  }

  for route in game.routes {
    for step in 1..6 {
      clear(pen, places[route.low].toward(places[route.high], F64(step) / 6.0), 60.0, 0.5)
    }
  }

  pen.global_composite_operation = :source_over
}

fn clear(pen: Pen, at: Point, radius: F64, strength: F64) {
  glow(pen, at, radius, rgb(0, 0, 0), strength, core: 0.4)
}
