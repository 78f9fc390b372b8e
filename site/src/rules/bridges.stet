// Works out how to tie a loose center to the rest of its sheet. A bridge is a band of sheet that's
// left uncut across the opening.
import ../geometry/figure { Figure }
import ../geometry/point { Vector }
import ../geometry/ring { Ring, edge_at, edges_of, perimeter, twice_area }
import ./drawing { Strip }
import ./weak_spots { fragile_strips }

// A bridge is this much wider than the narrowest strip, so rounding to the grid can't weaken it.
const spare_width = 4.0
const places_to_try = 48.0

// A straight way across the opening.
data Span { start: Vector, direction: Vector, length: F64 }

// Where a ray leaves the opening.
data Hit { ring: Int, edge: Int, fraction: F64, place: Vector, distance: F64 }

// Adds the shortest bridge that holds, and a second on the far side if a short one fits there.
// Returns none if there's nowhere to put one, as when the center is narrower than a bridge.
pub fn bridged(figure: Figure, center: Ring, strip: Strip) -> Figure? {
  spans = spans_from(figure, center)
  (first, tied) = try first_that_holds(figure, spans.sorted_by(span => span.length), strip, 1)

  opposite = spans.filter(span => {
    span.direction.dot(first.direction) < -0.7 and span.length < first.length * 2.0 + 100.0
  })

  // Bridges that are far apart stop the center from twisting.
  ranked = opposite.sorted_by(span => span.length - span.start.distance_to(first.start) / 4.0)
  (_, tied_twice) = first_that_holds(tied, ranked, strip, 0) else return tied
  tied_twice
}

// The other cure for a loose center, which is to ink over it and anything that's inside it.
pub fn filled(figure: Figure, center: Ring) -> Figure? {
  Figure.of(figure.rings.filter(line => line != center and not ring.encloses(center, line[0])))
}

fn first_that_holds(
  figure: Figure,
  spans: [Span],
  strip: Strip,
  centers_tied: Int,
) -> (Span, Figure)? {
  fragile = fragile_strips(figure, strip).size
  for span in spans {
    tied = with_bridge(figure, span, F64(strip) + spare_width) else continue
    if tied.centers().size != figure.centers().size - centers_tied { continue }
    if fragile_strips(tied, strip).size <= fragile { return (span, tied) }
  }

  none
}

// Ways that lead square from the center's edge to firm sheet, and not to another center.
fn spans_from(figure: Figure, center: Ring) -> List<Span> {
  step = perimeter(center) / places_to_try
  var spans = List<Span>(), along = step / 2.0
  for edge in edges_of(center) {
    while along < edge.length() {
      (start, direction) = (edge.at(along / edge.length()), edge.inward())
      along += step
      hit = cast(figure, start + direction * 0.01, direction) else continue
      if twice_area(figure.rings[hit.ring]) > 0 {
        spans.push(Span { start, direction, length: hit.distance })
      }
    }

    along -= edge.length()
  }

  spans
}

// Finds the first edge that a ray meets. Returns none unless the ray starts in the opening.
fn cast(figure: Figure, start: Vector, direction: Vector) -> Hit? {
  var hits = List<Hit>()
  for number, line in figure.rings {
    for i, edge in edges_of(line) {
      (offset, course) = (edge.from.vector() - start, edge.to.vector() - edge.from.vector())
      slant = direction.cross(course)
      if slant == 0.0 { continue }
      (distance, fraction) = (offset.cross(course) / slant, offset.cross(direction) / slant)
      if distance > 0.0 and 0.0 <= fraction <= 1.0 {
        hits.push(Hit { ring: number, edge: i, fraction, place: edge.at(fraction), distance })
      }
    }
  }

  hit = try hits.min_by(each => each.distance)
  if edge_at(figure.rings[hit.ring], hit.edge).inward().dot(direction) < 0.0 { hit } else { none }
}

// Reroutes the outline along the two sides of a bridge. That joins two rings, or splits one.
fn with_bridge(figure: Figure, span: Span, width: F64) -> Figure? {
  middle = span.start + span.direction * (span.length / 2.0)
  aside = span.direction.quarter_turned() * (width / 2.0)
  near_right = try cast(figure, middle + aside, -span.direction)
  far_right = try cast(figure, middle + aside, span.direction)
  near_left = try cast(figure, middle - aside, -span.direction)
  far_left = try cast(figure, middle - aside, span.direction)
  if not is_footing(figure, near_right, near_left, width) { return none }
  if not is_footing(figure, far_left, far_right, width) { return none }

  (near, far) = (figure.rings[near_left.ring], figure.rings[far_left.ring])
  var rings = figure.rings.filter(line => line != near and line != far)
  if near_left.ring == far_left.ring {
    rings.push(stretch(near, far_right, near_right))
    rings.push(stretch(near, near_left, far_left))
  } else {
    rings.push(stretch(far, far_right, far_left) + stretch(near, near_left, near_right))
  }

  Figure.of(rings)
}

// The outline between a bridge's two sides is lost, so that has to be a short piece of one ring.
fn is_footing(figure: Figure, from: Hit, to: Hit, width: F64) -> Bool {
  from.ring == to.ring and perimeter(stretch(figure.rings[from.ring], from, to)) < width * 3.0
}

// The part of a ring that runs from one hit round to another.
fn stretch(line: Ring, from: Hit, to: Hit) -> Ring {
  goes_all_round = from.edge == to.edge and to.fraction < from.fraction
  count = if goes_all_round { line.size } else { (to.edge - from.edge).floor_mod(line.size) }
  corners = List.filled_by(count, i => line[(from.edge + 1 + i) % line.size])
  [from.place.nearest_point()] + corners + [to.place.nearest_point()]
}
