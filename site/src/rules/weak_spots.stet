// Finds where one shape's own outline leaves its stencil weak. The strips between different shapes
// are kept strong by the way that they're sorted.
import ../geometry/bounds { nearby_pairs }
import ../geometry/edge { Edge }
import ../geometry/figure { Figure }
import ../geometry/point { Vector }
import ../geometry/ring { Ring, edges_of, perimeter }
import ../geometry/segment { Segment }
import ./drawing { Strip, thinnest_strip }

// Every notch narrows to nothing at its tip. So a narrow place only counts if the way round from
// one side of it to the other is this many times its width, or the lowest limit if that's more.
const shortest_fragile_rim = 4.0

// Neither that nor this depends on the limit that's set, so raising it can't hide a strip.
const measuring_step = 5.0

pub type Weakness = loose_center(Ring) | fragile_strip(List<Narrow>)

// A place on a figure's outline: which ring it's on, and how far round that.
pub data Place { ring: Int, along: F64 }

// One measurement across a strip of sheet that's too narrow.
pub data Narrow { gap: Segment, from: Place, to: Place }

// An edge, with the two that it joins.
data Side { edge: Edge, before: Edge, after: Edge, start: Place, ring_length: F64 }

pub fn weaknesses(figure: Figure, strip: Strip) -> List<Weakness> {
  centers = figure.centers().map(center => Weakness.loose_center(center))
  centers + fragile_strips(figure, strip).map(narrows => Weakness.fragile_strip(narrows))
}

pub fn fragile_strips(figure: Figure, strip: Strip) -> List<List<Narrow>> {
  group_neighbors(narrows_of(figure, strip), F64(strip))
}

pub fn narrowest(narrows: [Narrow]) -> Segment {
  narrows.min_by(narrow => narrow.gap.length())?.gap else panic("a strip has a measurement")
}

pub fn narrows_of(figure: Figure, strip: Strip) -> List<Narrow> {
  sides = sides_of(figure)
  pairs = nearby_pairs(sides.map(side => side.edge), strip)
    .filter(((i, j)) => not sides[i].edge.is_farther_than(sides[j].edge, strip))

  // Only an edge that's close to a side can be in the way of a measurement from it.
  var close = List.filled(sides.size, List<Edge>())
  for (i, j) in pairs {
    close[i].push(sides[j].edge)
    close[j].push(sides[i].edge)
  }

  var narrows = List<Narrow>()
  for (i, j) in pairs {
    measure_across(sides[i], sides[j], close[i], F64(strip), edit narrows)
    measure_across(sides[j], sides[i], close[j], F64(strip), edit narrows)
  }

  narrows
}

fn sides_of(figure: Figure) -> List<Side> {
  var sides = List<Side>()
  for number, line in figure.rings {
    (ring_length, edges) = (perimeter(line), edges_of(line))
    var along = 0.0
    for i, edge in edges {
      (before, after) = (edges[(i + edges.size - 1) % edges.size], edges[(i + 1) % edges.size])
      sides.push(Side { edge, before, after, start: Place { ring: number, along }, ring_length })
      along += edge.length()
    }
  }

  sides
}

// Measures from points all along one side to the nearest point of another.
fn measure_across(side: Side, other: Side, close: [Edge], strip: F64, edit narrows: List<Narrow>) {
  steps = (side.edge.length() / measuring_step).ceil().to_int_clamped(1)
  for step in 0..=steps {
    fraction = F64(step) / F64(steps)
    start = side.edge.at(fraction)
    other_fraction = other.edge.fraction_nearest(start)
    gap = Segment { from: start, to: other.edge.at(other_fraction) }
    if gap.length() > strip + rounding { continue }
    if not side.leads_to_sheet(fraction, gap.to - gap.from) { continue }
    if not other.leads_to_sheet(other_fraction, gap.from - gap.to) { continue }

    (from, to) = (side.place(fraction), other.place(other_fraction))
    least_rim = shortest_fragile_rim * max(gap.length(), F64(thinnest_strip))
    is_long = from.ring != to.ring or way_round(from.along, to.along, side.ring_length) > least_rim
    if is_long and not close.any(edge => cuts_across(edge, gap)) {
      narrows.push(Narrow { gap, from, to })
    }
  }
}

// Allows for the error in floating point, and is far below the grid's step.
const rounding = 0.000001

// Whether going this way from a place on the side leads onto the sheet, and not into the opening.
// At the tip of a notch, the sheet is only between the two edges that meet there.
fn Side.leads_to_sheet(self, fraction: F64, direction: Vector) -> Bool {
  faces(@edge, direction)
    and (fraction > 0.0 or not is_notch(@before, @edge) or faces(@before, direction))
    and (fraction < 1.0 or not is_notch(@edge, @after) or faces(@after, direction))
}

fn faces(edge: Edge, direction: Vector) -> Bool { direction.dot(edge.inward()) < -rounding }
fn is_notch(edge: Edge, next: Edge) -> Bool { faces(edge, next.to.vector() - next.from.vector()) }

// A measurement that an edge cuts across is partly over the opening, so it isn't a strip's width.
fn cuts_across(edge: Edge, gap: Segment) -> Bool {
  (from, to, course) = (edge.from.vector(), edge.to.vector(), gap.to - gap.from)
  depths = ((gap.from - from).dot(edge.inward()), (gap.to - from).dot(edge.inward()))
  min(depths.0, depths.1) < -rounding
    and max(depths.0, depths.1) > rounding
    and course.cross(from - gap.from) * course.cross(to - gap.from) <= 0.0
}

fn Side.place(self, fraction: F64) -> Place {
  Place { ..@start, along: @start.along + fraction * @edge.length() }
}

// The shorter way between two places on one ring.
pub fn way_round(from: F64, to: F64, ring_length: F64) -> F64 {
  min((to - from).abs(), ring_length - (to - from).abs())
}

// Measurements belong to one strip if they're in a run of touching squares of a grid.
fn group_neighbors(narrows: [Narrow], square: F64) -> List<List<Narrow>> {
  var squares = narrows.group_by(narrow => square_of(narrow.gap.middle(), square))
  var groups = List<List<Narrow>>()
  for first in squares.keys() {
    var group = List<Narrow>()
    var waiting: List<(Int, Int)> = [first]
    while waiting.pop() is some((column, row)) {
      group.append(squares.swap_remove((column, row)) else continue)
      for i in 0..9 { waiting.push((column + i % 3 - 1, row + i / 3 - 1)) }
    }

    if not group.is_empty() { groups.push(group) }
  }

  groups
}

fn square_of(place: Vector, square: F64) -> (Int, Int) {
  ((place.x / square).to_int_clamped(), (place.y / square).to_int_clamped())
}
