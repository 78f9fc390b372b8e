fn edge(x1: Length, y1: Length, x2: Length, y2: Length) -> Edge {
  Edge { from: Point { x: x1, y: y1 }, to: Point { x: x2, y: y2 } }
}

test "a gap of exactly the limit isn't farther than it" {
  // These ends are 30 across and 40 down from each other, which is 50.
  (a, b) = (edge(0, 0, 100, 100), edge(130, 140, 300, 140))
  expect a.is_farther_than(b, 49)
  expect not a.is_farther_than(b, 50)
}

test "edges that cross or meet touch, and edges in one line needn't" {
  expect edge(0, 0, longest, longest).touches(edge(0, longest, longest, 0))
  expect edge(0, 0, 10, 10).touches(edge(5, 5, 20, 0))
  expect not edge(0, 0, 10, 10).touches(edge(11, 11, 20, 20))
}

// A small grid makes edges that cross, meet, line up and have no length.
type Small = Int where 0 <= it <= 12

fn side(line: Edge, point: Point) -> F64 {
  (line.to.vector() - line.from.vector()).cross(point.vector() - line.from.vector())
}

fn textbook_distance(a: Edge, b: Edge) -> F64 {
  if side(a, b.from) * side(a, b.to) < 0.0 and side(b, a.from) * side(b, a.to) < 0.0 { return 0.0 }
  ends = [(a, b.from), (a, b.to), (b, a.from), (b, a.to)]
  distances = ends.map(((line, end)) => line.nearest(end.vector()).distance_to(end.vector()))
  min(min(distances[0], distances[1]), min(distances[2], distances[3]))
}

test "the exact test agrees with the textbook distance" (n: [Small; 8]) {
  (a, b) = (edge(n[0], n[1], n[2], n[3]), edge(n[4], n[5], n[6], n[7]))
  for gap in 0..=17 {
    expect a.is_farther_than(b, gap) == (textbook_distance(a, b) > F64(gap) + 0.000001)
  }
}
