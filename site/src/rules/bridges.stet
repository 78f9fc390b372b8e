// Works out how to tie a loose center to the rest of its sheet. A bridge is a band of sheet that's
// left uncut across the opening.
import ../geometry/bounds { Bounds }
import ../geometry/figure { Figure }
import ../geometry/point { Vector }
import ../geometry/ring { Ring, edge_at, edges_of, perimeter, twice_area }
import ./drawing { Strip }
import ./weak_spots { fragile_strips }

// A bridge is this much wider than the narrowest strip, so rounding to the grid can't weaken it.
const spare_width = 4.0
const places_to_try = 48.0
const most_ways = 4

// A straight way across the opening. `side` points to its start from the middle of the center.
data Span { start: Vector, direction: Vector, side: Vector, length: F64, slant: F64 }

// A bridge that meets the center at a slant leaves a sliver of ink, so it counts as longer.
fn Span.cost(self) -> F64 { @length * (1.0 + 4.0 * @slant) }

// Where a ray leaves the opening.
data Hit { ring: Int, edge: Int, fraction: F64, place: Vector, distance: F64 }

// A few ways to bridge a center, for the artist to choose among, beginning with the shortest. There
// are none if there's nowhere to put a bridge, as when the center is narrower than one.
pub fn ways_to_bridge(figure: Figure, center: Ring, strip: Strip) -> List<Figure> {
  spans = spans_from(figure, center)
  var untried = spans.sorted_by(span => span.cost())
  var ways = List<Figure>()
  while ways.size < most_ways {
    (first, tied) = first_that_holds(figure, untried, strip, 1) else break
    (second, way) = first_that_holds(tied, opposite(first, spans), strip, 0) else (first, tied)
    ways.push(way)
    untried.retain(span => not span.is_like(first) and not span.is_like(second))
  }

  ways
}

// Places for a second bridge, with the best first. One that's much longer would spoil the shape,
// and one that's far from the first stops the center from twisting.
fn opposite(first: Span, spans: [Span]) -> List<Span> {
  spans
    .filter(span => span.side.dot(first.side) < -0.5 and span.length < first.length * 2.0 + 100.0)
    .sorted_by(span => span.cost() - span.start.distance_to(first.start) / 4.0)
}

fn Span.is_like(self, other: Span) -> Bool {
  @side.dot(other.side) > 0.8 or @direction.dot(other.direction) > 0.95
}

// The other cure for a loose center, which is to ink over it and anything that's inside it.
pub fn filled(figure: Figure, center: Ring) -> Figure? {
  Figure.of(figure.rings.filter(line => line != center and not ring.encloses(center, line[0])))
}

fn first_that_holds(
  figure: Figure,
  spans: [Span],
  strip: Strip,
  centers_tied: Int,
) -> (Span, Figure)? {
  fragile = fragile_strips(figure, strip).size
  for span in spans {
    tied = with_bridge(figure, span, F64(strip) + spare_width) else continue
    if tied.centers().size != figure.centers().size - centers_tied { continue }
    if fragile_strips(tied, strip).size <= fragile { return (span, tied) }
  }

  none
}

// Ways that lead from the center to firm sheet. They go square to its edge, or straight out from
// its middle, which suits a center with pointed ends.
fn spans_from(figure: Figure, center: Ring) -> List<Span> {
  (step, middle) = (perimeter(center) / places_to_try, Bounds.around(center).middle())
  var spans = List<Span>(), along = step / 2.0
  for edge in edges_of(center) {
    while along < edge.length() {
      start = edge.at(along / edge.length())
      side = (start - middle).unit()
      along += step
      for direction in [edge.inward(), side] {
        hit = cast(figure, start + direction * 0.01, direction) else continue
        if twice_area(figure.rings[hit.ring]) > 0 {
          slant = 1.0 - direction.dot(edge.inward())
          spans.push(Span { start, direction, side, length: hit.distance, slant })
        }
      }
    }

    along -= edge.length()
  }

  spans
}

// Finds the first edge that a ray meets. Returns none unless the ray starts in the opening.
fn cast(figure: Figure, start: Vector, direction: Vector) -> Hit? {
  var hits = List<Hit>()
  for number, line in figure.rings {
    for i, edge in edges_of(line) {
      (offset, course) = (edge.from.vector() - start, edge.to.vector() - edge.from.vector())
      crossing = direction.cross(course)
      if crossing == 0.0 { continue }
      (distance, fraction) = (offset.cross(course) / crossing, offset.cross(direction) / crossing)
      if distance > 0.0 and 0.0 <= fraction <= 1.0 {
        hits.push(Hit { ring: number, edge: i, fraction, place: edge.at(fraction), distance })
      }
    }
  }

  hit = try hits.min_by(each => each.distance)
  if edge_at(figure.rings[hit.ring], hit.edge).inward().dot(direction) < 0.0 { hit } else { none }
}

// Reroutes the outline along the two sides of a bridge. That joins two rings, or splits one.
fn with_bridge(figure: Figure, span: Span, width: F64) -> Figure? {
  middle = span.start + span.direction * (span.length / 2.0)
  aside = span.direction.quarter_turned() * (width / 2.0)
  near_right = try cast(figure, middle + aside, -span.direction)
  far_right = try cast(figure, middle + aside, span.direction)
  near_left = try cast(figure, middle - aside, -span.direction)
  far_left = try cast(figure, middle - aside, span.direction)
  if not is_footing(figure, near_right, near_left, width) { return none }
  if not is_footing(figure, far_left, far_right, width) { return none }

  (near, far) = (figure.rings[near_left.ring], figure.rings[far_left.ring])
  others = figure.rings.filter(line => line != near and line != far)
  var rings = copy others
  if near_left.ring == far_left.ring {
    rings.push(stretch(near, far_right, near_right))
    rings.push(stretch(near, near_left, far_left))
  } else {
    rings.push(stretch(far, far_right, far_left) + stretch(near, near_left, near_right))
  }

  // A center that's wholly under the bridge would be turned round, and cut out as an opening.
  tied = try Figure.of(rings)
  if others.all(line => tied.rings.has(line)) { tied } else { none }
}

// The outline between a bridge's two sides is lost, so that has to be a short piece of one ring.
fn is_footing(figure: Figure, from: Hit, to: Hit, width: F64) -> Bool {
  from.ring == to.ring and perimeter(stretch(figure.rings[from.ring], from, to)) < width * 3.0
}

// The part of a ring that runs from one hit round to another.
fn stretch(line: Ring, from: Hit, to: Hit) -> Ring {
  goes_all_round = from.edge == to.edge and to.fraction < from.fraction
  count = if goes_all_round { line.size } else { (to.edge - from.edge).floor_mod(line.size) }
  corners = List.filled_by(count, i => line[(from.edge + 1 + i) % line.size])
  [from.place.nearest_point()] + corners + [to.place.nearest_point()]
}
