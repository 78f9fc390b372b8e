// A ring is a closed line. Its last point is joined to its first.
import ./bounds { Bounds }
import ./crossings
import ./edge { Edge, are_edges_clear, edges_side_by_side_are_clear }
import ./point { Length, Point }

pub type Ring = List<Point>

pub fn edge_at(ring: [Point], i: Int) -> Edge {
  require 0 <= i < ring.size
  claim result.from == ring[i] and result.to == (ring.get(i + 1) else ring[0])

  Edge { from: ring[i], to: ring[if i + 1 == ring.size { 0 } else { i + 1 }] }
}

// The same as `edges_of`, for claims.
pub spec fn sides(ring: [Point]) -> [Edge] { range_list(0, ring.size).map(i => edge_at(ring, i)) }

pub fn edges_of(ring: [Point]) -> List<Edge> { List.filled_by(ring.size, i => edge_at(ring, i)) }

// This is positive for a ring that runs clockwise on the screen. Linework is measured again for
// each of its neighbors, so this makes no list of its edges.
pub fn twice_area(ring: [Point]) -> Int {
  claim result == sides(ring).sum(twice_triangle)

  var twice = 0
  for i in 0..ring.size {
    invariant twice == sides(ring)[..i].sum(twice_triangle)

    twice += twice_triangle(edge_at(ring, i))
  }

  twice
}

// This is for the triangle between an edge and the paper's corner.
fn twice_triangle(edge: Edge) -> Int { edge.from.x * edge.to.y - edge.to.x * edge.from.y }

pub fn perimeter(ring: [Point]) -> F64 { edges_of(ring).sum(edge => edge.length()) }

// Counts the edges that cross a line going right from `point`. A point that's on the ring itself
// may get either answer.
pub fn encloses(ring: [Point], point: Point) -> Bool {
  claim result == crossings.is_inside(sides(ring), point)

  var is_inside = false
  for i in 0..ring.size {
    invariant is_inside == crossings.is_inside(sides(ring)[..i], point)

    Edge { from, to } = edge_at(ring, i)
    if (from.y > point.y) == (to.y > point.y) { continue }
    side = (to.x - from.x) * (point.y - from.y) - (to.y - from.y) * (point.x - from.x)
    if (side > 0) == (to.y > from.y) { is_inside = not is_inside }
  }

  is_inside
}

pub fn without_repeats(ring: [Point]) -> Ring {
  edges_of(ring).filter(edge => edge.from != edge.to).map(edge => edge.from)
}

// Within `gap` of a box, these rings have the same edges as those given, and go round the same
// points. Elsewhere they have few corners, so a small part of some linework is quick to measure.
pub fn rings_near(rings: [Ring], box: Bounds, gap: Length) -> List<Ring> {
  rings.filter_map(ring => {
    if Bounds.around(ring).is_beyond(box, gap) { return none }
    short = shortened(ring, box, gap)
    if short.size < 3 { none } else { short }
  })
}

// Cuts straight across wherever the ring stays more than `gap` beyond one side of the box.
fn shortened(ring: [Point], box: Bounds, gap: Length) -> Ring {
  var kept: Ring = []
  for i, corner in ring {
    next = ring[if i + 1 == ring.size { 0 } else { i + 1 }]
    is_far = kept.last() is some(last) and Bounds.around([last, corner, next]).is_beyond(box, gap)
    if not is_far { kept.push(corner) }
  }

  kept
}

pub spec fn are_rings_clear(a: [Point], b: [Point], gap: Int) -> Bool {
  every i in 0..a.size {
    every j in 0..b.size { are_edges_clear(edge_at(a, i), edge_at(b, j), gap) }
  }
}

// Comparing boxes first rules out most rings, and then most edges, at little cost.
pub fn are_rings_farther_than(a: [Point], b: [Point], gap: Length) -> Bool {
  claim if result { are_rings_clear(a, b, gap) }

  around_b = Bounds.around(b)
  if Bounds.around(a).is_beyond(around_b, gap) {
    prove every i in 0..a.size {
      every j in 0..b.size { are_edges_clear(edge_at(a, i), edge_at(b, j), gap) }
    } by {
      edges_side_by_side_are_clear(edge_at(a, i), edge_at(b, j), gap)
    }

    return true
  }

  for i in 0..a.size {
    if not is_edge_farther_than(edge_at(a, i), b, around_b, gap) { return false }
  }

  true
}

fn is_edge_farther_than(edge: Edge, ring: [Point], around: Bounds, gap: Length) -> Bool {
  proved require every point in ring { around.holds(point) }
  claim if result {
    every j in 0..ring.size { are_edges_clear(edge, edge_at(ring, j), gap) }
  }

  own = Bounds.of_edge(edge)
  if own.is_beyond(around, gap) {
    prove every j in 0..ring.size { are_edges_clear(edge, edge_at(ring, j), gap) } by {
      edges_side_by_side_are_clear(edge, edge_at(ring, j), gap)
    }

    return true
  }

  for j in 0..ring.size {
    other = edge_at(ring, j)
    if own.is_beyond(Bounds.of_edge(other), gap) { continue }
    if not edge.is_farther_than(other, gap) { return false }
  }

  true
}
