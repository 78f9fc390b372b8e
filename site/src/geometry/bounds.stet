import ./edge { Edge }
import ./point { Length, Point, Vector, longest }

// An upright box round some points.
pub data Bounds { left: Length, top: Length, right: Length, bottom: Length }

pub fn Bounds.around(points: [Point]) -> Bounds {
  claim every point in points { result.holds(point) }

  var left: Length = longest, top: Length = longest, right: Length = 0, bottom: Length = 0
  for point in points {
    (left, right) = (min(left, point.x), max(right, point.x))
    (top, bottom) = (min(top, point.y), max(bottom, point.y))
  }

  Bounds { left, top, right, bottom }
}

// This saves joining the lines into one list, which takes far longer than reading them.
pub fn Bounds.around_all(lines: [List<Point>]) -> Bounds {
  claim every line in lines {
    every point in line { result.holds(point) }
  }

  var all = Bounds.around([])
  for line in lines {
    Bounds { left, top, right, bottom } = Bounds.around(line)
    (all.left, all.right) = (min(all.left, left), max(all.right, right))
    (all.top, all.bottom) = (min(all.top, top), max(all.bottom, bottom))
  }

  all
}

pub fn Bounds.of_edge(edge: Edge) -> Bounds {
  Bounds {
    left: min(edge.from.x, edge.to.x),
    top: min(edge.from.y, edge.to.y),
    right: max(edge.from.x, edge.to.x),
    bottom: max(edge.from.y, edge.to.y),
  }
}

pub fn Bounds.holds(self, point: Point) -> Bool {
  @left <= point.x <= @right and @top <= point.y <= @bottom
}

// Whether one box is to the side of the other, or above it, by more than `gap`.
pub fn Bounds.is_beyond(self, other: Bounds, gap: Length) -> Bool {
  other.left - @right > gap
    or @left - other.right > gap
    or other.top - @bottom > gap
    or @top - other.bottom > gap
}

pub fn Bounds.width(self) -> Int { @right - @left }
pub fn Bounds.height(self) -> Int { @bottom - @top }

pub fn Bounds.middle(self) -> Vector {
  Vector { x: F64(@left + @right) / 2.0, y: F64(@top + @bottom) / 2.0 }
}

// Returns the positions of each two edges that may be within `gap` of each other, the lower first.
// Sweeping from left to right saves comparing every pair.
pub fn nearby_pairs(edges: [Edge], gap: Length) -> List<(Int, Int)> {
  var sweep = List.filled_by(edges.size, i => (Int(i), Bounds.of_edge(edges[i])))
  sweep.sort_by(((_, bounds)) => bounds.left)

  var pairs = List<(Int, Int)>()
  for at, (i, one) in sweep {
    for (j, other) in sweep[at + 1..] {
      if other.left - one.right > gap { break }
      if not one.is_beyond(other, gap) { pairs.push((min(i, j), max(i, j))) }
    }
  }

  pairs
}
