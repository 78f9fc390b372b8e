// Measures what two figures both cover. That includes their outlines, and the places between the
// grid's points, so nothing is too thin to count.
import ./bounds { Bounds }
import ./figure { Figure }
import ./point { Length, Vector }
import ./ring { Ring, edge_at, twice_area }
import ./segment { Segment, Side }

// Two lengths that differ by less than this are taken as equal, so that rounding can't break a tie.
const hair = 0.000001

// The same, for areas.
const speck = 0.0001

// The parts of each outline that the other figure covers, once for each side of them that it
// covers. They go round all that both cover, and are just a line or a point where the figures only
// touch.
pub data Meeting { parts: List<Segment> }

// Returns none unless every point that both cover is within `seam` of both outlines.
pub fn Meeting.within(a: Figure, b: Figure, seam: Length) -> Meeting? {
  (one, other) = outlines_of(a, b, seam)
  reach = F64(seam) + hair
  if one.cuts_core(other, reach) or other.cuts_core(one, reach) { return none }
  if one.hides_core(other, reach) or other.hides_core(one, reach) { return none }
  Meeting { parts: one.parts_on(other) + other.parts_on(one) }
}

// Whether what both cover is less than half of the smaller.
pub fn Meeting.is_under_half_of(self, a: Figure, b: Figure) -> Bool {
  @area() + speck < min(area_of(a), area_of(b)) / 2.0
}

// The parts go twice round what's shared. Where figures only touch, they go there and back.
fn Meeting.area(self) -> F64 { @parts.sum(part => part.from.cross(part.course())) / 4.0 }

fn area_of(figure: Figure) -> F64 { F64(figure.rings.sum(line => twice_area(line))) / 2.0 }

// `near` has each edge that may be within the seam of the other outline, and `corners` has their
// ends that point into the figure. Any other edge is far outside the other figure or deep inside
// it, as are the ends of its neighbors. So the first edge of each ring is in `near` too, to speak
// for a ring that's nowhere near.
data Outline { edges: List<Segment> = [], near: List<Segment> = [], corners: List<Vector> = [] }

fn outlines_of(a: Figure, b: Figure, seam: Length) -> (Outline, Outline) {
  (boxes_a, boxes_b) = (boxes_of(a), boxes_of(b))
  var is_near_a = List.filled(boxes_a.size, false), is_near_b = List.filled(boxes_b.size, false)
  around_b = b.bounds()
  for i, one in boxes_a {
    if one.is_beyond(around_b, seam) { continue }
    for j, other in boxes_b {
      if not one.is_beyond(other, seam) { (is_near_a[i], is_near_b[j]) = (true, true) }
    }
  }

  (Outline.of(a.rings, is_near_a), Outline.of(b.rings, is_near_b))
}

fn boxes_of(figure: Figure) -> List<Bounds> { figure.edges().map(edge => Bounds.of_edge(edge)) }

fn Outline.of(rings: [Ring], is_near: [Bool]) -> Outline {
  var outline = Outline {}
  for line in rings {
    for i in 0..line.size {
      edge = Segment.of(edge_at(line, i))
      if i == 0 or is_near[outline.edges.size] {
        outline.near.push(edge)
        next = Segment.of(edge_at(line, (i + 1) % line.size))
        if edge.course().cross(next.course()) < 0.0 { outline.corners.push(edge.to) }
      }

      outline.edges.push(edge)
    }
  }

  outline
}

fn Outline.parts_on(self, ground: Outline) -> List<Segment> {
  var parts = List<Segment>()
  for edge in @near {
    for side in Side.all { parts.append(edge.parts_inside(ground.edges, side)) }
  }

  parts
}

// A figure's core is all of it that's farther than `reach` from its outline. If another figure
// covers any of that, either its outline goes through the core, or it hides a whole piece of the
// core.
fn Outline.has_core_along(self, line: Segment, reach: F64) -> Bool {
  line.parts_inside(@edges, :right).any(part => not part.stays_within(reach, @near))
}

fn Outline.cuts_core(self, other: Outline, reach: F64) -> Bool {
  @near.any(edge => other.has_core_along(edge, reach))
}

fn Outline.hides_core(self, other: Outline, reach: F64) -> Bool {
  other.probes(reach).any(probe => {
    probe.parts_inside(@edges, :right).any(part => other.has_core_along(part, reach))
  })
}

// Each piece of the core has a straight side, or else a tip where the seams of two corners cross.
// So it's met by a line that's just beyond the seam of an edge, or by one that starts at such a
// tip.
fn Outline.probes(self, reach: F64) -> List<Segment> {
  beyond = reach + hair
  var probes = @near.map(edge => {
    step = edge.course().unit().quarter_turned() * beyond
    Segment { from: edge.from + step, to: edge.to + step }
  })

  for i, one in @corners {
    for j, other in @corners {
      half = one.distance_to(other) / 2.0
      if i == j or half > beyond { continue }
      step = (other - one).unit().quarter_turned()
      tip = (one + other) / 2.0 + step * (beyond * beyond - half * half).sqrt()

      // A rough outline has very many, and nearly all are within the seam of a third corner.
      if @corners.any(corner => corner.distance_to(tip) <= reach) { continue }
      probes.push(Segment { from: tip, to: tip + step })
    }
  }

  probes
}
