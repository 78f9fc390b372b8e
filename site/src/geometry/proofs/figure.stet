// Shows that where two outlines don't meet, the first corner of each ring is enough to tell whether
// the figures share any ink, and that a gap is the same from either side.
part of figure

proof fn crossings_add_up(rings: [Ring], point: Point) {
  claim (rings.count(line => encloses(line, point)) % 2 == 1) == is_inside(outline(rings), point)

  if rings.size > 0 {
    crossings_add_up(rings[1..], point)
    prove outline(rings) == sides(rings[0]) + outline(rings[1..])
  }
}

proof fn ring_is_closed(line: [Point]) {
  claim is_closed(sides(line))

  if line.size > 0 {
    prove sides(line).map(edge => edge.from) == [line[0]] + line[1..]
    prove sides(line).map(edge => edge.to) == line[1..] + [line[0]]
  }
}

proof fn outline_is_closed(rings: [Ring]) {
  claim is_closed(outline(rings))

  if rings.size > 0 {
    ring_is_closed(rings[0])
    outline_is_closed(rings[1..])
    prove outline(rings) == sides(rings[0]) + outline(rings[1..])
  }
}

proof fn corner_is_outside(line: [Point], i: Int, edges: [Edge]) {
  require 0 <= i < line.size and is_closed(edges) and not is_inside(edges, line[0])
  require every a in sides(line) {
    every b in edges { are_apart(a, b) }
  }

  claim not is_inside(edges, line[i])

  if i > 0 {
    corner_is_outside(line, i - 1, edges)
    ends_are_on_one_side(sides(line)[i - 1], edges)
  }
}

proof fn corners_are_outside(rings: [Ring], edges: [Edge]) {
  require is_closed(edges)
    and every line in rings { line.size == 0 or not is_inside(edges, line[0]) }
  require every a in outline(rings) {
    every b in edges { are_apart(a, b) }
  }

  claim every a in outline(rings) { not is_inside(edges, a.from) }

  if rings.size > 0 {
    prove outline(rings) == sides(rings[0]) + outline(rings[1..])
    corners_are_outside(rings[1..], edges)
    prove every i in 0..rings[0].size { not is_inside(edges, rings[0][i]) } by {
      corner_is_outside(rings[0], i, edges)
    }
  }
}

proof fn first_corners_decide(a: Figure, b: Figure) {
  require are_outlines_clear(a, b, 0)
  require every line in a.rings { line.size == 0 or not b.covers(line[0]) }
  require every line in b.rings { line.size == 0 or not a.covers(line[0]) }
  claim share_no_ink(a, b)

  spec (one, other) = (outline(a.rings), outline(b.rings))

  // Each outline has to be closed, for the corners of the other to be all on one side of it.
  outline_is_closed(a.rings)
  outline_is_closed(b.rings)
  prove every first in one {
    every second in other { are_apart(first, second) }
  }

  corners_are_outside(a.rings, other)
  corners_are_outside(b.rings, one)
  prove every point: Point { not (a.covers(point) and b.covers(point)) } by {
    nothing_is_inside_both(one, other, point)
  }
}

pub proof fn outlines_are_clear_both_ways(a: Figure, b: Figure, gap: Int) {
  claim if are_outlines_clear(a, b, gap) { are_outlines_clear(b, a, gap) }

  prove every one: Edge, other: Edge {
    if are_edges_clear(one, other, gap) { are_edges_clear(other, one, gap) }
  }
}
