// Where a game's holes and grounds are on the map, in meters. The pictures, the buttons over them
// and the taps on those all go by this.
import ../rules/game { Game }
import ../rules/sea { Ground }
import ../rules/sight
import ./frame { Frame }
import ./geometry { Point }
import ./scene { Scene }

// A hole's circle is its round button, whose size is set by `.marker` in markers.css.
pub const circle_radius = 36.0

// `spread` is how far the ice has drifted, in percent. It has a fraction while a night is acted
// out.
pub type Layout { frame: Frame, game: read Game, spread: F64 }

pub fn Layout.at_rest(frame: Frame, game: Game) -> Layout {
  Layout { frame, game, spread: F64(game.sea.spread) }
}

pub fn Layout.during(frame: Frame, scene: Scene) -> Layout {
  Layout { frame, game: scene.game(), spread: scene.spread() }
}

pub fn Layout.hole(self, hole: Int) -> Point {
  @frame.place(@game.sea.holes[hole].origin, spread: @spread)
}

// A ground is on the seabed, so it doesn't drift.
pub fn Layout.ground(self, ground: Ground) -> Point { @frame.place(ground.middle) }

// Where the holes in sight are, apart from one.
pub fn Layout.others(self, hole: Int) -> List<Point> {
  var places = List<Point>()
  for other in 0..@game.sea.holes.size {
    if other != hole and sight.is_in_sight(@game, other) { places.push(@hole(other)) }
  }

  places
}

// The hole in sight whose circle is nearest to a place, if that's within reach.
pub fn Layout.hole_near(self, at: Point, reach: F64) -> Int? {
  var nearest: Int? = none, least = circle_radius + reach
  for hole in 0..@game.sea.holes.size {
    apart = (@hole(hole) - at).length()
    if apart < least and sight.is_in_sight(@game, hole) { (nearest, least) = (hole, apart) }
  }

  nearest
}
