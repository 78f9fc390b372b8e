// Measures what two figures both cover. That includes their outlines, and the places between the
// grid's points, so nothing is too thin to count.
import ./bounds { Bounds }
import ./figure { Figure }
import ./point { Length, Vector }
import ./ring { Ring, edge_at, edges_of, rings_near }
import ./segment { Segment, Side }

// Two lengths that differ by less than this are taken as equal, so that rounding can't break a tie.
const hair = 0.000001

// The same, for areas.
const speck = 0.0001

// No probe goes this far beyond the seam.
const overshoot = 2

// An outline is measured this many edges at a time, against only what's near those.
const stretch_size = 100

// The parts of each outline that the other figure covers, once for each side of them that it
// covers. They go round all that both cover, and are just a line or a point where the figures only
// touch.
pub data Meeting { parts: List<Segment> }

// Returns none unless every point that both cover is within `seam` of both outlines.
pub fn Meeting.within(a: Figure, b: Figure, seam: Length) -> Meeting? {
  one = rings_near(a.rings, b.bounds(), seam + overshoot)
  other = rings_near(b.rings, a.bounds(), seam + overshoot)
  Meeting { parts: (try parts_on(one, other, seam)) + (try parts_on(other, one, seam)) }
}

// Whether what both cover is less than half of the smaller.
pub fn Meeting.is_under_half_of(self, a: Figure, b: Figure) -> Bool {
  @area() + speck < min(a.area(), b.area()) / 2.0
}

// The parts go twice round what's shared. Where figures only touch, they go there and back.
fn Meeting.area(self) -> F64 { @parts.sum(part => part.from.cross(part.course())) / 4.0 }

// A figure's core is all of it that's farther than the seam from its outline. If another figure
// covers any of that, either its outline goes through the core, or it hides a whole piece of the
// core. This returns none if the first outline goes through the other's core, or has some of its
// own hidden.
fn parts_on(rings: [Ring], others: [Ring], seam: Length) -> List<Segment>? {
  reach = F64(seam) + hair
  var parts = List<Segment>()
  for line in rings {
    for start in 0..line.size by stretch_size {
      end = min(start + stretch_size, line.size)
      box = Bounds.around(List.filled_by(end - start + 1, i => line[(start + i) % line.size]))
      nearby = rings_near(others, box, seam + overshoot)
      (stretch, ground) = (Outline.within(line, start, end, nearby, seam), Outline.of(nearby))
      if stretch.edges.any(edge => ground.has_core_along(edge, reach)) { return none }

      own = Outline.of(rings_near(rings, box, 2 * seam + overshoot))
      if ground.hides_core(own, stretch.probes(own, reach), reach) { return none }
      for edge in stretch.edges {
        for side in Side.all { parts.append(edge.parts_inside(ground.edges, side)) }
      }
    }
  }

  parts
}

// Some edges of a figure, and those of their ends that point into it.
data Outline { edges: List<Segment> = [], corners: List<Vector> = [] }

fn Outline.of(rings: [Ring]) -> Outline {
  var outline = Outline {}
  for line in rings {
    for i in 0..line.size { outline.add(line, i) }
  }

  outline
}

// Those of a ring's edges from `start` to `end` that may be within the seam of another outline. Any
// other is far outside that figure or deep inside it, as are the ends of its neighbors. So the
// ring's first edge is taken too, to speak for a ring that's nowhere near.
fn Outline.within(line: Ring, start: Int, end: Int, others: [Ring], seam: Length) -> Outline {
  boxes = others.flat_map(other => edges_of(other)).map(edge => Bounds.of_edge(edge))
  var outline = Outline {}
  for i in start..end {
    own = Bounds.of_edge(edge_at(line, i))
    if i == 0 or boxes.any(box => not box.is_beyond(own, seam)) { outline.add(line, i) }
  }

  outline
}

fn Outline.add(edit self, line: Ring, i: Int) {
  edge = Segment.of(edge_at(line, i))
  next = Segment.of(edge_at(line, (i + 1) % line.size))
  if edge.course().cross(next.course()) < 0.0 { @corners.push(edge.to) }
  @edges.push(edge)
}

fn Outline.has_core_along(self, line: Segment, reach: F64) -> Bool {
  line.parts_inside(@edges, :right).any(part => not part.stays_within(reach, @edges))
}

fn Outline.hides_core(self, other: Outline, probes: [Segment], reach: F64) -> Bool {
  probes.any(probe => {
    probe.parts_inside(@edges, :right).any(part => other.has_core_along(part, reach))
  })
}

// Each piece of the core has a straight side, or else a tip where the seams of two corners cross.
// So it's met by a line that's just beyond the seam of an edge, or by one that starts at such a
// tip. These are the lines for one stretch, and `around` is the outline near that.
fn Outline.probes(self, around: Outline, reach: F64) -> List<Segment> {
  beyond = reach + hair
  var probes = @edges.map(edge => {
    step = edge.course().unit().quarter_turned() * beyond
    Segment { from: edge.from + step, to: edge.to + step }
  })

  for one in @corners {
    for other in around.corners {
      half = one.distance_to(other) / 2.0
      if one == other or half > beyond { continue }
      step = (other - one).unit().quarter_turned()
      tip = (one + other) / 2.0 + step * (beyond * beyond - half * half).sqrt()

      // A rough outline has very many, and nearly all are within the seam of a third corner.
      if around.corners.any(corner => corner.distance_to(tip) <= reach) { continue }
      probes.push(Segment { from: tip, to: tip + step })
    }
  }

  probes
}
