// Cuts the ice into floes. Each hole is in the middle of its own floe, and drifts with it.
import ./geometry { Point, noise, point }

const spacing = 125.0
const columns = 9
const rows = 7

// The `outline` is measured from the `middle`.
pub data Floe { middle: Point, outline: List<Point> }

pub fn cut_ice(holes: [Point]) -> List<Floe> {
  middles = with_fillers(holes)
  middles.map(middle => {
    Floe { middle, outline: roughened(nearest_region(middle, middles)).map(at => at - middle) }
  })
}

// Floes without a hole fill the rest of the picture.
fn with_fillers(holes: [Point]) -> List<Point> {
  var middles: List<Point> = holes
  for column in -columns..=columns {
    for row in -rows..=rows {
      index = column * 100 + row
      jitter = point(noise(index, 1) - 0.5, noise(index, 2) - 0.5)
      filler = (point(F64(column), F64(row)) + jitter) * spacing
      if holes.all(hole => (hole - filler).length() > spacing) { middles.push(filler) }
    }
  }

  middles
}

// The ice that's nearer to this middle than to any other.
fn nearest_region(middle: Point, middles: [Point]) -> List<Point> {
  corners = [point(-1, -1), point(1, -1), point(1, 1), point(-1, 1)]
  var region = corners.map(corner => middle + corner * (2.0 * spacing))
  for other in middles {
    if 0.0 < (other - middle).length() < 4.0 * spacing {
      region = clipped(region, middle.toward(other, 0.5), other - middle)
    }
  }

  region
}

// Cuts off the part of a polygon that's past a line, on the side that `outward` points to.
fn clipped(polygon: [Point], on_line: Point, outward: Point) -> List<Point> {
  var kept = List<Point>()
  for i, from in polygon {
    to = polygon[(i + 1) % polygon.size]
    (from_past, to_past) = ((from - on_line).dot(outward), (to - on_line).dot(outward))
    if from_past <= 0.0 { kept.push(from) }
    if from_past * to_past < 0.0 {
      kept.push(from.toward(to, from_past / (from_past - to_past)))
    }
  }

  kept
}

// The wobble depends only on the place, so two floes' edges match where they broke apart.
fn roughened(polygon: [Point]) -> List<Point> {
  var outline = List<Point>()
  for i, from in polygon {
    to = polygon[(i + 1) % polygon.size]
    pieces = ((to - from).length() / 15.0).to_int_clamped(1, 40)
    for piece in 0..pieces {
      at = from.toward(to, F64(piece) / F64(pieces))
      outline.push(at + point(wobble(at.x, at.y), wobble(at.y + 40.0, at.x)))
    }
  }

  outline
}

fn wobble(along: F64, across: F64) -> F64 {
  4.5 * (across * 0.043 + along * 0.017).sin() + 2.2 * (across * 0.19 - along * 0.13).sin()
}
