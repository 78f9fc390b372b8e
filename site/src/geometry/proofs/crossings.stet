// Shows that if two closed outlines never meet, and each has its corners outside the other, then no
// point is inside both. It goes from two edges, to an edge and an outline, to two outlines.
part of crossings

pub spec fn are_apart(a: Edge, b: Edge) -> Bool {
  are_edges_clear(a, b, 0) or are_edges_clear(b, a, 0)
}

spec fn reaches(edge: Edge, y: Int) -> Bool { top(edge).y <= y <= bottom(edge).y }

// This is positive if `b` is to the right of `a` where both are level with `y`.
spec fn order(a: Edge, b: Edge, y: Int) -> Int { x_at(b, y) * height(a) - x_at(a, y) * height(b) }

// `i` and `j` are measured from the tops of the edges.
proof fn no_point_in_common(a: Edge, b: Edge, i: Int, j: Int, whole: Int) {
  require are_apart(a, b) and whole > 0 and 0 <= i <= whole and 0 <= j <= whole
  claim between(top(a).x, bottom(a).x, i, whole) != between(top(b).x, bottom(b).x, j, whole)
    or between(top(a).y, bottom(a).y, i, whole) != between(top(b).y, bottom(b).y, j, whole)

  spec along_a = if a.from.y <= a.to.y { i } else { whole - i }
  spec along_b = if b.from.y <= b.to.y { j } else { whole - j }
  prove are_points_clear(a, b, along_a, along_b, whole, 0)
    or are_points_clear(b, a, along_b, along_a, whole, 0)
}

// Edges that changed places between two heights would meet on the way.
proof fn edges_keep_order(a: Edge, b: Edge, y: Int, z: Int) {
  require are_apart(a, b) and height(a) > 0 and height(b) > 0
  require reaches(a, y) and reaches(b, y) and reaches(a, z) and reaches(b, z)
  claim order(a, b, y) != 0 and (order(a, b, y) > 0) == (order(a, b, z) > 0)

  no_point_in_common(
    a,
    b,
    (y - top(a).y) * height(b),
    (y - top(b).y) * height(a),
    height(a) * height(b),
  )
  prove order(a, b, y) != 0
  no_swap(a, b, min(y, z), max(y, z))
  no_swap(b, a, min(y, z), max(y, z))
  prove order(b, a, y) == -order(a, b, y) and order(b, a, z) == -order(a, b, z)
}

// If `b` passed from the left of `a` to its right, they would have a point in common.
proof fn no_swap(a: Edge, b: Edge, y: Int, z: Int) {
  require are_apart(a, b) and height(a) > 0 and height(b) > 0
  require reaches(a, y) and reaches(b, y) and reaches(a, z) and reaches(b, z) and y <= z
  claim not (order(a, b, y) <= 0 <= order(a, b, z) and order(a, b, y) < order(a, b, z))

  // By Cramer's rule, the lines meet `i / whole` of the way down `a`, and `j / whole` down `b`.
  spec whole = (bottom(b).x - top(b).x) * height(a) - (bottom(a).x - top(a).x) * height(b)
  spec (i, j) = (-lead(b, top(a)), lead(a, top(b)))
  if order(a, b, y) <= 0 <= order(a, b, z) and order(a, b, y) < order(a, b, z) {
    prove order(a, b, z) - order(a, b, y) == (z - y) * whole
    prove order(a, b, y) == (y - top(a).y) * whole - i * height(a)
    prove order(a, b, y) == (y - top(b).y) * whole - j * height(b)
    is_a_fraction(i, whole, y - top(a).y, z - top(a).y, height(a))
    is_a_fraction(j, whole, y - top(b).y, z - top(b).y, height(b))
    no_point_in_common(a, b, i, j, whole)
  }
}

proof fn is_a_fraction(part: Int, whole: Int, low: Int, high: Int, size: Int) {
  require whole > 0 and size > 0 and 0 <= low and high <= size
  require low * whole <= part * size <= high * whole
  claim 0 <= part <= whole
}

// A level edge with an end on each side of another edge would meet it.
proof fn level_edge_keeps_side(level: Edge, other: Edge) {
  require are_apart(level, other) and height(level) == 0 and height(other) > 0
  require reaches(other, level.from.y)

  spec first = lead(other, level.from)
  spec last = lead(other, level.to)
  claim (first > 0 and last > 0) or (first < 0 and last < 0)

  spec j = level.from.y - top(other).y
  if first == 0 {
    no_point_in_common(level, other, 0, j, height(other))
  } else if first * last <= 0 {
    spec steps = first.abs() + last.abs()
    no_point_in_common(level, other, first.abs() * height(other), j * steps, steps * height(other))
  }
}

// A line that goes right from `a`, level with `y`, crosses `b`.
spec fn is_right_at(a: Edge, b: Edge, y: Int) -> Bool { spans(b, y) and order(a, b, y) > 0 }

// A corner is swept over by that line as it slides along `a`, from `y` to `z`.
spec fn is_beside(a: Edge, y: Int, z: Int, corner: Point) -> Bool {
  (corner.y > y) != (corner.y > z) and lead(a, corner) < 0
}

proof fn order_at_end(a: Edge, b: Edge, end: Point) {
  require end == a.from or end == a.to
  claim order(a, b, end.y) == lead(b, end) * height(a)
  claim order(b, a, end.y) == -lead(b, end) * height(a)
}

// The sliding line only starts or stops crossing `b` by sweeping over one of its ends.
proof fn changes_at_corners(a: Edge, b: Edge, y: Int, z: Int) {
  require are_apart(a, b) and height(a) > 0 and reaches(a, y) and reaches(a, z)
  claim (is_right_at(a, b, y) != is_right_at(a, b, z))
    == (is_beside(a, y, z, b.from) != is_beside(a, y, z, b.to))

  if height(b) == 0 {
    if reaches(a, b.from.y) { level_edge_keeps_side(b, a) }
  } else {
    spec shared = max(top(a).y, top(b).y)
    if reaches(b, y) { edges_keep_order(a, b, y, shared) }
    if reaches(b, z) { edges_keep_order(a, b, z, shared) }
    if reaches(a, b.from.y) { edges_keep_order(a, b, b.from.y, shared) }
    if reaches(a, b.to.y) { edges_keep_order(a, b, b.to.y, shared) }
    order_at_end(b, a, b.from)
    order_at_end(b, a, b.to)
  }
}

// As many edges end at each corner as start there.
pub spec fn is_closed(edges: [Edge]) -> Bool {
  is_permutation(edges.map(edge => edge.from), edges.map(edge => edge.to))
}

spec fn count_right_at(a: Edge, edges: [Edge], y: Int) -> Int {
  edges.count(b => is_right_at(a, b, y))
}

proof fn changes_add_up(a: Edge, edges: [Edge], y: Int, z: Int) {
  require height(a) > 0 and reaches(a, y) and reaches(a, z) and every b in edges { are_apart(a, b) }
  claim (
    count_right_at(a, edges, y) + count_right_at(a, edges, z)
      + edges.count(b => is_beside(a, y, z, b.from)) + edges.count(b => is_beside(a, y, z, b.to))
  ) % 2 == 0

  if edges.size > 0 {
    changes_at_corners(a, edges[0], y, z)
    changes_add_up(a, edges[1..], y, z)
  }
}

// Each corner that's swept over belongs to two edges, so the crossings stay odd or stay even.
proof fn whole_edge_keeps_side(a: Edge, edges: [Edge], y: Int, end: Point) {
  require height(a) > 0 and reaches(a, y) and (end == a.from or end == a.to)
  require is_closed(edges) and every b in edges { are_apart(a, b) }
  claim is_inside(edges, end) == (count_right_at(a, edges, y) % 2 == 1)

  changes_add_up(a, edges, y, end.y)
  prove edges.map(b => b.from).count(corner => is_beside(a, y, end.y, corner))
    == edges.map(b => b.to).count(corner => is_beside(a, y, end.y, corner))
  prove edges.count(b => is_beside(a, y, end.y, b.from))
    == edges.count(b => is_beside(a, y, end.y, b.to))
  prove every b in edges { passes_right_of(b, end) == is_right_at(a, b, end.y) } by {
    order_at_end(a, b, end)
    if spans(b, end.y) { edges_keep_order(a, b, end.y, end.y) }
  }
}

pub proof fn ends_are_on_one_side(a: Edge, edges: [Edge]) {
  require is_closed(edges) and every b in edges { are_apart(a, b) }
  claim is_inside(edges, a.from) == is_inside(edges, a.to)

  if height(a) > 0 {
    // Both ends are compared with one place on the edge.
    whole_edge_keeps_side(a, edges, a.from.y, a.from)
    whole_edge_keeps_side(a, edges, a.from.y, a.to)
  } else {
    prove every b in edges { passes_right_of(b, a.from) == passes_right_of(b, a.to) } by {
      if spans(b, a.from.y) { level_edge_keeps_side(a, b) }
    }
  }
}

// A line that goes right from `point` crosses `a`, and then `b`.
spec fn is_pair(a: Edge, b: Edge, point: Point) -> Bool {
  passes_right_of(a, point) and is_right_at(a, b, point.y)
}

spec fn pairs(one: [Edge], other: [Edge], point: Point) -> Int {
  one.sum(a => other.count(b => is_pair(a, b, point)))
}

// Each crossing of `one` is outside `other`, so an even number of crossings of that follow it.
proof fn pairs_are_even(one: [Edge], other: [Edge], point: Point) {
  require is_closed(other)
  require every a in one {
    not is_inside(other, a.from) and every b in other { are_apart(a, b) }
  }

  claim pairs(one, other, point) % 2 == 0

  if one.size > 0 {
    pairs_are_even(one[1..], other, point)
    if passes_right_of(one[0], point) {
      whole_edge_keeps_side(one[0], other, point.y, one[0].from)
      count_same(other, b => is_pair(one[0], b, point), b => is_right_at(one[0], b, point.y))
    }
  }
}

proof fn one_is_first(a: Edge, b: Edge, point: Point) {
  require are_apart(a, b)
  claim Int(is_pair(a, b, point)) + Int(is_pair(b, a, point))
    == Int(passes_right_of(a, point) and passes_right_of(b, point))

  prove order(a, b, point.y) == lead(b, point) * height(a) - lead(a, point) * height(b)

  if spans(a, point.y) and spans(b, point.y) { edges_keep_order(a, b, point.y, point.y) }
}

proof fn pairs_with_one_more(one: [Edge], other: [Edge], point: Point) {
  require one.size > 0 and every b in other { are_apart(one[0], b) }
  claim other.count(b => is_pair(one[0], b, point))
      + pairs(other, one, point)
      - pairs(other, one[1..], point)
    == if passes_right_of(one[0], point) { other.count(b => passes_right_of(b, point)) } else { 0 }

  if other.size > 0 {
    one_is_first(one[0], other[0], point)
    pairs_with_one_more(one, other[1..], point)
  }
}

// Any crossing of `one` and any of `other` make a pair in just one order. So the pairs are an odd
// number just when the crossings of both are.
proof fn pairs_multiply(one: [Edge], other: [Edge], point: Point) {
  require every a in one {
    every b in other { are_apart(a, b) }
  }

  claim (pairs(one, other, point) + pairs(other, one, point)) % 2
    == Int(is_inside(one, point) and is_inside(other, point))

  if one.size > 0 {
    pairs_with_one_more(one, other, point)
    pairs_multiply(one[1..], other, point)
  }
}

pub proof fn nothing_is_inside_both(one: [Edge], other: [Edge], point: Point) {
  require is_closed(one) and is_closed(other)
  require every a in one {
    every b in other { are_apart(a, b) }
  }

  require every a in one { not is_inside(other, a.from) }
  require every b in other { not is_inside(one, b.from) }
  claim not (is_inside(one, point) and is_inside(other, point))

  // The pairs in each order are an even number, but would add up to an odd one.
  pairs_are_even(one, other, point)
  pairs_are_even(other, one, point)
  pairs_multiply(one, other, point)
}
