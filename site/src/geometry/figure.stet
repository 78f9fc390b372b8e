// A figure is an area of the paper: the opening that's cut for one shape.
import json { Json }
import ./bounds { Bounds, nearby_pairs }
import ./crossings { are_apart, ends_are_on_one_side, is_closed, is_inside, nothing_is_inside_both }
import ./edge { Edge, are_edges_clear }
import ./point { Length, Point, Vector }
import ./ring {
  Ring, are_rings_clear, are_rings_farther_than, edge_at, edges_of, encloses, rings_near, sides,
  twice_area,
}
import ./segment { Segment, gap_between }

part proofs/figure

// A ring that runs clockwise goes round part of the opening. One that runs the other way goes round
// a center, which is a piece of sheet with the opening on every side of it.
pub type Figure { pub readonly rings: List<Ring> }
  where can_be_cut(rings), "must be closed lines that don't cross"

pub Figure is Json

// Returns none if the lines cross or touch, or if one of them goes round nothing.
pub fn Figure.of(lines: [Ring]) -> Figure? {
  var rings = lines.map(line => ring.without_repeats(line))
  if rings.any(line => line.size < 3) { return none }
  for i in 0..rings.size {
    if not runs_right_way(rings, i) { rings[i].reverse() }
  }

  if can_be_cut(rings) { Figure { rings } } else { none }
}

fn can_be_cut(rings: [Ring]) -> Bool {
  if rings.is_empty() or rings.any(line => line.size < 3) { return false }
  for i in 0..rings.size {
    if not runs_right_way(rings, i) { return false }
  }

  not has_crossing(rings)
}

fn runs_right_way(rings: [Ring], i: Int) -> Bool {
  depth = rings.count(other => other != rings[i] and encloses(other, rings[i][0]))
  if depth % 2 == 0 { twice_area(rings[i]) > 0 } else { twice_area(rings[i]) < 0 }
}

fn has_crossing(rings: [Ring]) -> Bool {
  edges = rings.flat_map(line => edges_of(line))
  if Set.of(edges.map(edge => edge.from)).size < edges.size { return true }

  // No two corners are in one place, so edges that share an end are neighbors, and have to touch.
  // Neighbors that fold back on each other are caught too, since one then touches a third edge.
  nearby_pairs(edges, 0).any(((i, j)) => {
    edges[i].to != edges[j].from and edges[j].to != edges[i].from and edges[i].touches(edges[j])
  })
}

pub fn Figure.edges(self) -> List<Edge> { @rings.flat_map(line => edges_of(line)) }
pub fn Figure.bounds(self) -> Bounds { Bounds.around_all(@rings) }
pub fn Figure.centers(self) -> List<Ring> { @rings.filter(line => twice_area(line) < 0) }

// A center runs the other way, so its area is taken off.
pub fn Figure.area(self) -> F64 { F64(@rings.sum(line => twice_area(line))) / 2.0 }

spec fn outline(rings: [Ring]) -> [Edge] { rings.flat_map(line => sides(line)) }

pub fn Figure.covers(self, point: Point) -> Bool {
  claim result == is_inside(outline(@rings), point) by { crossings_add_up(@rings, point) }

  @rings.count(line => encloses(line, point)) % 2 == 1
}

// How far a place is from the outline, whether it's inside or out.
pub fn Figure.distance_to(self, place: Vector) -> F64 {
  @edges().map(edge => edge.nearest(place).distance_to(place)).min()
    else panic("a figure has edges")
}

// Every point of one outline is farther than `gap` from every point of the other.
pub spec fn are_outlines_clear(a: Figure, b: Figure, gap: Int) -> Bool {
  every one in a.rings {
    every other in b.rings { are_rings_clear(one, other, gap) }
  }
}

pub fn Figure.is_outline_farther_than(self, other: Figure, gap: Length) -> Bool {
  claim if result { are_outlines_clear(self, other, gap) }

  @rings.all(one => other.rings.all(line => are_rings_farther_than(one, line, gap)))
}

// No point of the paper is in both openings.
pub spec fn share_no_ink(a: Figure, b: Figure) -> Bool {
  every point: Point { not (a.covers(point) and b.covers(point)) }
}

// Figures that only touch count as overlapping, since no sheet would be left between them.
pub fn Figure.overlaps(self, other: Figure) -> Bool {
  claim result or are_outlines_clear(self, other, 0)
  claim result or share_no_ink(self, other) by {
    if not result { first_corners_decide(self, other) }
  }

  not @is_outline_farther_than(other, 0) or @holds_part_of(other) or other.holds_part_of(self)
}

// Where the outlines don't meet, each ring is all in or all out, so one of its points decides.
fn Figure.holds_part_of(self, other: Figure) -> Bool {
  other.rings.any(line => line.first() is some(point) and @covers(point))
}

// Returns none unless `center` lies wholly within the opening, and goes round no other center.
pub fn Figure.with_center(self, center: Figure) -> Figure? {
  if not center.rings.all(line => @covers(line[0])) or center.holds_part_of(self) { return none }
  Figure.of(copy @rings + center.rings)
}

// The shortest way to a figure that this one doesn't overlap, unless it's longer than `reach`.
pub fn Figure.gap_to(self, other: Figure, reach: Length) -> Segment? {
  own = rings_near(@rings, other.bounds(), reach).flat_map(line => edges_of(line))
  others = rings_near(other.rings, @bounds(), reach).flat_map(line => edges_of(line))
  boxes = others.map(edge => Bounds.of_edge(edge))

  // Once a gap has been found, only edges that are as close as that can give a narrower one.
  var narrowest: Segment? = none, limit = reach
  for a in own {
    box = Bounds.of_edge(a)
    for j, b in others {
      if box.is_beyond(boxes[j], limit) or a.is_farther_than(b, limit) { continue }
      gap = gap_between(a, b)
      if narrowest is none or gap.length() < (narrowest?.length() else 0.0) {
        (narrowest, limit) = (gap, gap.length().ceil().to_int_clamped(0, reach))
      }
    }
  }

  narrowest
}

// One figure is the other, slid across the paper with no other change.
pub spec fn is_slid(before: Figure, after: Figure, across: Int, down: Int) -> Bool {
  after.rings.size == before.rings.size and every i, line in before.rings {
    after.rings[i].size == line.size and every j, point in line {
      after.rings[i][j].x == point.x + across and after.rings[i][j].y == point.y + down
    }
  }
}

pub fn Figure.is_slid_from(self, before: Figure) -> Bool {
  claim if result {
    any across: Int, down: Int { is_slid(before, self, across, down) }
  }

  (from, to) = (before.rings[0][0], @rings[0][0])
  is_same = offsets(@rings, to) == offsets(before.rings, from)
  prove if is_same { is_slid(before, self, to.x - from.x, to.y - from.y) }
  is_same
}

fn offsets(rings: [Ring], origin: Point) -> List<List<(Int, Int)>> {
  rings.map(line => line.map(point => (point.x - origin.x, point.y - origin.y)))
}

// The caller keeps the figure on the paper.
pub fn Figure.slid(self, across: Int, down: Int) -> Figure {
  claim is_slid(self, result, across, down)

  Figure {
    rings: @rings.map(line => line.map(point => Point { x: point.x + across, y: point.y + down })),
  }
}
