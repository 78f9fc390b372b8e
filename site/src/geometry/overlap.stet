// Measures what two figures both cover. That includes their outlines, and the places between the
// grid's points, so nothing is too thin to count.
import ./bounds { Bounds }
import ./figure { Figure }
import ./point { Length }
import ./ring { Ring, edge_at, twice_area }
import ./segment { Segment, Side }

// Two lengths that differ by less than this are taken as equal, so that rounding can't break a tie.
const hair = 0.000001

// The same, for areas.
const speck = 0.0001

// The parts of each outline that the other figure covers. They go round all that both cover, and
// are just a line or a point where the figures only touch.
pub fn meeting_of(a: Figure, b: Figure) -> List<Segment> { parts_on(a, b) + parts_on(b, a) }

// Each part is listed once for each side of it that `ground` covers.
fn parts_on(figure: Figure, ground: Figure) -> List<Segment> {
  outline = outline_of(ground)
  var parts = List<Segment>()
  for edge in edges_near(figure, ground.bounds(), 0) {
    for side in Side.all {
      for span in edge.spans_inside(outline, side) { parts.push(edge.part(span)) }
    }
  }

  parts
}

// Whether what both cover is less than half of the smaller.
pub fn share_under_half(a: Figure, b: Figure) -> Bool {
  shared_area(a, b) + speck < min(area_of(a), area_of(b)) / 2.0
}

fn area_of(figure: Figure) -> F64 { F64(figure.rings.sum(line => twice_area(line))) / 2.0 }

// The meeting goes twice round what's shared. Where figures only touch, it goes there and back.
fn shared_area(a: Figure, b: Figure) -> F64 {
  meeting_of(a, b).sum(part => part.from.cross(part.course())) / 4.0
}

// Whether every point that both cover is within `seam` of both outlines.
pub fn share_only_seam(a: Figure, b: Figure, seam: Length) -> Bool {
  not (cuts_core(a, b, seam)
    or cuts_core(b, a, seam)
    or hides_core(a, b, seam)
    or hides_core(b, a, seam))
}

// A figure's core is all of it that's farther than `seam` from its outline. If another figure
// covers any of that, either its outline goes through the core, or it hides a whole piece of the
// core.
fn cuts_core(cover: Figure, figure: Figure, seam: Length) -> Bool {
  outline = outline_of(figure)
  edges_near(cover, figure.bounds(), 0)
    .any(edge => edge.goes_deeper_than(F64(seam) + hair, outline))
}

// Each piece of the core has a straight side, or else lies between corners that point into the
// figure. So it's met by a line just beyond the seam of an edge, or by one between two such
// corners.
fn hides_core(cover: Figure, figure: Figure, seam: Length) -> Bool {
  (outline, cover_outline, around) = (outline_of(figure), outline_of(cover), cover.bounds())
  beyond = F64(seam) + 2.0 * hair
  var probes = edges_near(figure, around, seam + 1).map(edge => {
    step = edge.course().unit().quarter_turned() * beyond
    Segment { from: edge.from + step, to: edge.to + step }
  })

  corners = figure.rings
    .flat_map(line => inward_corners(line))
    .filter(corner => not Bounds.around([corner]).is_beyond(around, seam + 1))
    .map(corner => corner.vector())
  for i, one in corners {
    for other in corners[..i] {
      if one.distance_to(other) > 2.0 * beyond { continue }
      (middle, step) = ((one + other) / 2.0, (other - one).unit().quarter_turned() * beyond)
      probes.push(Segment { from: middle - step, to: middle + step })
    }
  }

  probes.any(probe => {
    probe.spans_inside(cover_outline, :right)
      .any(span => probe.part(span).goes_deeper_than(F64(seam) + hair, outline))
  })
}

fn inward_corners(line: Ring) -> Ring {
  var corners: Ring = []
  for i in 0..line.size {
    (arriving, leaving) = (edge_at(line, i), edge_at(line, (i + 1) % line.size))
    if Segment.of(arriving).course().cross(Segment.of(leaving).course()) < 0.0 {
      corners.push(arriving.to)
    }
  }

  corners
}

fn outline_of(figure: Figure) -> List<Segment> { figure.edges().map(edge => Segment.of(edge)) }

fn edges_near(figure: Figure, around: Bounds, gap: Length) -> List<Segment> {
  figure.edges()
    .filter(edge => not Bounds.of_edge(edge).is_beyond(around, gap))
    .map(edge => Segment.of(edge))
}
