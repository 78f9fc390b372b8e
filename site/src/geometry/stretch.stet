// Measures a short stretch of one figure's outline against another figure. Only what's near the
// stretch is looked at, which keeps linework of thousands of corners quick.
//
// A figure's core is all of it that's farther than the seam from its outline. An overlap is too
// deep if either figure covers any of the other's core.
import ./bounds { Bounds }
import ./point { Length, Vector }
import ./ring { Ring, edge_at, edges_of, rings_near }
import ./segment { Segment, Side }

// An outline is measured this many edges at a time.
pub const stretch_size = 100

// Two lengths that differ by less than this are taken as equal, so that rounding can't break a tie.
const hair = 0.000001

// No probe goes this far from its stretch. One starts a hair beyond the seam, and runs on by 1.
pub fn probe_reach(seam: Length) -> Length { seam + 2 }

pub type Stretch {
  seam: Length,
  box: Bounds,
  // These are only the edges that come near the other outline, and the ends of those that point
  // into the figure.
  edges: List<Segment> = [],
  inward_corners: List<Vector> = [],
  other: Cropped,
}

// The stretch of `line` that begins at corner `start`, against the figure that has `other_rings`.
pub fn Stretch.new(line: Ring, start: Int, other_rings: [Ring], seam: Length) -> Stretch {
  end = min(start + stretch_size, line.size)
  box = Bounds.around(List.filled_by(end - start + 1, i => line[(start + i) % line.size]))
  nearby = rings_near(other_rings, box, probe_reach(seam))
  boxes = nearby.flat_map(each => edges_of(each)).map(edge => Bounds.of_edge(edge))

  // An edge that's beyond the seam of the other outline is far outside that figure or deep inside
  // it, as are the ends of its neighbors. So it's left out, but for a ring's first edge, which
  // speaks for a ring that's nowhere near.
  var stretch = Stretch { seam, box, other: Cropped.of(nearby) }
  for i in start..end {
    own = Bounds.of_edge(edge_at(line, i))
    if i > 0 and boxes.all(each => each.is_beyond(own, seam)) { continue }
    stretch.edges.push(Segment.of(edge_at(line, i)))
    if inward_end(line, i) is some(corner) { stretch.inward_corners.push(corner) }
  }

  stretch
}

// Where one figure covers some of the other's core, either its outline goes through that core, or
// it hides a whole piece of it. `own_rings` is the outline that this is a stretch of.
pub fn Stretch.is_too_deep(self, own_rings: [Ring]) -> Bool {
  @enters_other_core() or @has_hidden_core(own_rings)
}

// The parts that the other figure covers, once for each side of them that it covers. That's all of
// them only if no stretch is too deep, since an edge that's deep inside may have been left out.
pub fn Stretch.covered_parts(self) -> List<Segment> {
  var parts = List<Segment>()
  for edge in @edges {
    for side in Side.all { parts.append(edge.parts_inside(@other.edges, side)) }
  }

  parts
}

fn Stretch.enters_other_core(self) -> Bool {
  @edges.any(edge => @other.has_core_along(edge, @seam))
}

// Whether the other figure covers any of the core that's beside this stretch.
fn Stretch.has_hidden_core(self, own_rings: [Ring]) -> Bool {
  // A probe is in the core if no edge is within the seam of it. So the edges that matter go a whole
  // seam farther out than the probes do.
  own = Cropped.of(rings_near(own_rings, @box, probe_reach(@seam) + @seam))
  @probes(own).any(probe => {
    probe.parts_inside(@other.edges, :right).any(part => own.has_core_along(part, @seam))
  })
}

// Each piece of the core has a straight side, or else a tip where the seams of two corners cross.
// So it's met by a line that's just beyond the seam of an edge, or by one that starts at such a
// tip. Those lines are the probes.
fn Stretch.probes(self, own: Cropped) -> List<Segment> {
  within = F64(@seam) + hair
  beyond = within + hair
  var probes = @edges.map(edge => {
    step = edge.course().unit().quarter_turned() * beyond
    Segment { from: edge.from + step, to: edge.to + step }
  })

  for one in @inward_corners {
    for other in own.inward_corners {
      half = one.distance_to(other) / 2.0
      if one == other or half > beyond { continue }
      step = (other - one).unit().quarter_turned()
      tip = (one + other) / 2.0 + step * (beyond * beyond - half * half).sqrt()

      // A rough outline has very many, and nearly all are within the seam of a third corner.
      if own.inward_corners.any(corner => corner.distance_to(tip) <= within) { continue }
      probes.push(Segment { from: tip, to: tip + step })
    }
  }

  probes
}

// A whole figure, as `rings_near` leaves it. It's closed, and is only true near the stretch.
data Cropped { edges: List<Segment> = [], inward_corners: List<Vector> = [] }

fn Cropped.of(rings: [Ring]) -> Cropped {
  var cropped = Cropped {}
  for line in rings {
    for i in 0..line.size {
      cropped.edges.push(Segment.of(edge_at(line, i)))
      if inward_end(line, i) is some(corner) { cropped.inward_corners.push(corner) }
    }
  }

  cropped
}

fn Cropped.has_core_along(self, line: Segment, seam: Length) -> Bool {
  line.parts_inside(@edges, :right).any(part => not part.stays_within(F64(seam) + hair, @edges))
}

// The corner at the end of edge `i`, if it points into the figure.
fn inward_end(line: Ring, i: Int) -> Vector? {
  edge = Segment.of(edge_at(line, i))
  next = Segment.of(edge_at(line, (i + 1) % line.size))
  if edge.course().cross(next.course()) < 0.0 { edge.to } else { none }
}
