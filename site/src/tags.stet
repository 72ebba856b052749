// Finds room for the tag that shows a hole's scent. The sizes are in meters, as they are on a small
// phone, where the map is most crowded.
import ./paint/geometry { Point, point }

// markers.css puts the tag's middle at about this offset from its hole.
pub table Side | east: F64 | south: F64 {
  left         | -49.0     | 0.0
  corner       | -40.0     | -32.0
  top          | -11.0     | -42.0
  right        | 49.0      | 10.0
}

data Box { middle: Point, size: Point }

fn Box.overlap(self, other: Box) -> F64 {
  (apart, reach) = (@middle - other.middle, (@size + other.size) / 2.0)
  max(reach.x - apart.x.abs(), 0.0) * max(reach.y - apart.y.abs(), 0.0)
}

// A hole, its price and its name.
fn taken_by(hole: Point) -> List<Box> {
  [
    Box { middle: hole, size: point(44, 44) },
    Box { middle: hole + point(42, -17), size: point(46, 42) },
    Box { middle: hole + point(0, 49), size: point(150, 39) },
  ]
}

// The side of a hole on which the others are least in the way. The bear stands over the top of its
// own hole, which has no price on the right.
pub fn clearest_side(hole: Point, others: [Point], has_bear: Bool) -> Side {
  sides: List<Side> = if has_bear { [:right, :left] } else { [:left, :corner, :top] }
  taken = others.flat_map(taken_by)
  clearest = sides.min_by(side => {
    tag = Box { middle: hole + point(side.east, side.south), size: point(54, 38) }
    taken.sum(box => box.overlap(tag).to_int_clamped())
  })

  clearest else panic("there are no sides")
}

expect clearest_side(Point {}, [point(200, 0)], false) == :left
expect clearest_side(Point {}, [point(-85, 20)], false) == :top
expect clearest_side(Point {}, [point(-85, 20)], true) == :right
