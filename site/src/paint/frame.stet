// The part of the fjord that the map shows. Its units are meters.
import ../rules/fjord { Fjord }
import ../rules/sea { Spot }
import ./geometry { Point, point }

// By spring, everything is this many times as far from the den.
const widest_drift = 1.28

// On a tall screen the map is `is_turned`, so that east is down and its long side fits.
pub data Frame { corner: Point, size: Point, is_turned: Bool }

// The frame has room for the whole winter's drift, so it never has to move.
pub fn Frame.around(fjord: Fjord, is_turned: Bool) -> Frame {
  var reaches = fjord.holes.map(hole => (placed(hole.origin, is_turned) * widest_drift, 56.0))
  for ground in fjord.grounds { reaches.push((placed(ground.middle, is_turned), 92.0)) }

  var low = Point {}, high = Point {}
  for (at, margin) in reaches {
    low = point(min(low.x, at.x - margin), min(low.y, at.y - margin))
    high = point(max(high.x, at.x + margin), max(high.y, at.y + margin))
  }

  Frame { corner: low, size: high - low, is_turned }
}

fn placed(spot: Spot, is_turned: Bool) -> Point {
  if is_turned { point(F64(spot.y), F64(spot.x)) } else { point(F64(spot.x), F64(spot.y)) }
}

// Where a spot on the ice is drawn, once the ice has spread by some percent.
pub fn Frame.place(self, origin: Spot, spread: F64 = 0.0) -> Point {
  placed(origin, @is_turned) * (1.0 + spread / 100.0)
}

// How far across and down the frame a point is, in percent.
pub fn Frame.percent(self, at: Point) -> Point {
  point((at.x - @corner.x) / @size.x, (at.y - @corner.y) / @size.y) * 100.0
}

// The pixels to a meter when the frame is as large as will fit on a canvas.
pub fn Frame.scale_in(self, canvas: Point) -> F64 { min(canvas.x / @size.x, canvas.y / @size.y) }

pub fn Frame.middle(self) -> Point { @corner + @size / 2.0 }
