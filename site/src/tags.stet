// Finds room beside a hole for the tag that shows its scent, and for the price of a try.
import ./paint/frame { Frame }
import ./paint/geometry { Point, point }
import ./paint/layout { circle_radius }

data Box { middle: Point, size: Point }

// These sizes are in meters, from a hole's middle, and each names the rule of markers.css that it
// follows. Type is sized in pixels, so they're as they come out on a small phone, where the map is
// most crowded.

// The hole's water and its rim, which paint/holes.stet paints.
const rim_box = Box { middle: point(0, 0), size: point(44, 44) }

// `.cost`, at the upper right.
const cost_box = Box { middle: point(42, -17), size: point(46, 42) }

// `.name`, underneath, with room for a long one.
const name_box = Box { middle: point(0, 49), size: point(150, 39) }

// `.scent`.
const scent_size = point(54, 38)

// Where `.scent.left` and the three rules after it put the tag's middle.
pub table Side | east: F64 | south: F64 {
  left         | -49.0     | 0.0
  corner       | -40.0     | -32.0
  top          | -11.0     | -42.0
  right        | 49.0      | 10.0
}

// `.try` goes wherever this file says. It comes inside its own hole's circle, as far as the water's
// edge, and its usual place has its top a little above where a cost's would be.
const try_gap = 19.0
const try_top = -45.0

// The size of `.try` in pixels, on a map with `scale` pixels to a meter.
fn try_pixels(scale: F64) -> Point {
  // `.markers` has type of 14 m, up to 16 pixels, and `.try` raises that to at least 11.
  em = (14.0 * scale).clamp(11.0, 16.0)

  // These are its `width`, its `line-height`, and its `border` on two sides.
  (width, height, borders) = (2.4 * em, 1.35 * em, 4.0)
  point(width + borders, height + borders)
}

fn Box.overlap(self, other: Box) -> F64 {
  (apart, reach) = (@middle - other.middle, (@size + other.size) / 2.0)
  max(reach.x - apart.x.abs(), 0.0) * max(reach.y - apart.y.abs(), 0.0)
}

fn Box.distance_to(self, at: Point) -> F64 {
  apart = at - @middle
  max(apart.x.abs() - @size.x / 2.0, 0.0).hypot(max(apart.y.abs() - @size.y / 2.0, 0.0))
}

// How far this box sticks out of another.
fn Box.overhang(self, outer: Box) -> F64 {
  (apart, room) = (@middle - outer.middle, (outer.size - @size) / 2.0)
  max(max(apart.x.abs() - room.x, apart.y.abs() - room.y), 0.0)
}

// A hole, its price and its name.
fn taken_by(hole: Point) -> List<Box> {
  [rim_box, cost_box, name_box].map(box => Box { ..box, middle: hole + box.middle })
}

// The side of a hole on which the others are least in the way. The bear stands over the top of its
// own hole, which has no price on the right.
pub fn clearest_side(hole: Point, others: [Point], has_bear: Bool) -> Side {
  sides: List<Side> = if has_bear { [:right, :left] } else { [:left, :corner, :top] }
  taken = others.flat_map(taken_by)
  clearest = sides.min_by(side => {
    tag = Box { middle: hole + point(side.east, side.south), size: scent_size }
    taken.sum(box => box.overlap(tag).to_int_clamped())
  })

  clearest else panic("there are no sides")
}

expect clearest_side(Point {}, [point(200, 0)], false) == :left
expect clearest_side(Point {}, [point(-85, 20)], false) == :top
expect clearest_side(Point {}, [point(-85, 20)], true) == :right

// Where the middle of a try's box goes, from its hole. It's at the upper right, unless it would
// then be on another hole or off the board, whose size is in pixels.
pub fn try_offset(hole: Point, others: [Point], frame: Frame, board: Point) -> Point {
  scale = frame.scale_in(board)
  in_view = Box { middle: frame.middle(), size: board / scale }
  size = try_pixels(scale) / scale

  reach = size / 2.0 + point(try_gap, try_gap)
  usual = point(reach.x, try_top + size.y / 2.0)
  taken = others.flat_map(taken_by) + taken_by(hole)
  best = ([usual] + places_around(reach)).min_by(offset => {
    box = Box { middle: hole + offset, size }
    intrusion = others.sum(other => max(circle_radius - box.distance_to(other), 0.0))
    (
      (intrusion + box.overhang(in_view)).ceil().to_int_clamped(),
      offset != usual,
      taken.sum(other => other.overlap(box).to_int_clamped()),
    )
  })

  best else panic("there are no places")
}

// Places along the four sides of a rectangle, which reaches this far from its middle.
fn places_around(reach: Point) -> List<Point> {
  var places = List<Point>()
  for step in -8..8 {
    along = F64(step) / 8.0
    for (x, y) in [(1.0, along), (along, -1.0), (-1.0, -along), (-along, 1.0)] {
      places.push(point(x * reach.x, y * reach.y))
    }
  }

  places
}
