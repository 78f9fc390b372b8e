// A straight line whose ends needn't be on the grid, such as the way across a gap, and which parts
// of it lie in or near an outline.
import ./edge { Edge }
import ./point { Vector }

pub data Segment { from: Vector, to: Vector }

// A part of the line through a segment, which is itself from 0 to 1. It's empty if `start > end`.
data Span { start: F64, end: F64 }

const whole = Span { start: 0.0, end: 1.0 }
const nothing = Span { start: 1.0, end: 0.0 }

pub table Side | sign: F64 {
  left         | -1.0
  right        | 1.0
}

pub fn Segment.of(edge: Edge) -> Segment {
  Segment { from: edge.from.vector(), to: edge.to.vector() }
}

// The shortest way from one edge to another. The edges mustn't cross.
pub fn gap_between(a: Edge, b: Edge) -> Segment {
  ways = [
    Segment { from: a.from.vector(), to: b.nearest(a.from.vector()) },
    Segment { from: a.to.vector(), to: b.nearest(a.to.vector()) },
    Segment { from: a.nearest(b.from.vector()), to: b.from.vector() },
    Segment { from: a.nearest(b.to.vector()), to: b.to.vector() },
  ]

  ways.min_by(way => way.length()) else panic("there are four ways")
}

pub fn Segment.course(self) -> Vector { @to - @from }
pub fn Segment.length(self) -> F64 { @from.distance_to(@to) }
pub fn Segment.middle(self) -> Vector { (@from + @to) / 2.0 }

fn Segment.at(self, fraction: F64) -> Vector { @from + @course() * fraction }

fn Span.within(self, other: Span) -> Span {
  Span { start: max(@start, other.start), end: min(@end, other.end) }
}

// The parts that have the inside of the outline just to one side of them, in order. One that's a
// single point is where a corner touches. For ends on the grid, no rounding decides what crosses.
pub fn Segment.parts_inside(self, outline: [Segment], side: Side) -> List<Segment> {
  course = @course()
  across = course.quarter_turned() * side.sign
  var crossings = List<F64>()
  for edge in outline {
    (from, to) = (edge.from - @from, edge.to - @from)
    (first, last) = (across.dot(from), across.dot(to))
    if (first > 0.0) == (last > 0.0) { continue }
    along = course.dot(from) + course.dot(to - from) * (first / (first - last))
    crossings.push(along / course.dot(course))
  }

  crossings.sort()
  var parts = List<Segment>()
  for i in 1..crossings.size by 2 {
    (start, end) = (max(crossings[i - 1], 0.0), min(crossings[i], 1.0))
    if start <= end { parts.push(Segment { from: @at(start), to: @at(end) }) }
  }

  parts
}

// Whether every point is within `reach` of one of the edges.
pub fn Segment.stays_within(self, reach: F64, edges: [Segment]) -> Bool {
  // On a rough outline, this cheaply settles most.
  if edges.any(
    edge => edge.from.distance_to(@from) <= reach and edge.from.distance_to(@to) <= reach
  ) {
    return true
  }

  var near = List<Span>()
  for edge in edges {
    if @is_beyond(edge, reach) { continue }
    near.extend([
      @span_near(edge.from, reach),
      @span_near(edge.to, reach),
      @span_beside(edge, reach),
    ])
  }

  near.sort_by(span => span.start)
  var reached = 0.0
  for span in near {
    if span.start <= reached { reached = max(reached, span.end) }
  }

  reached >= 1.0
}

// Whether one is to the side of the other, or above it, by more than `gap`.
fn Segment.is_beyond(self, other: Segment, gap: F64) -> Bool {
  min(other.from.y, other.to.y) - max(@from.y, @to.y) > gap
    or min(@from.y, @to.y) - max(other.from.y, other.to.y) > gap
    or min(other.from.x, other.to.x) - max(@from.x, @to.x) > gap
    or min(@from.x, @to.x) - max(other.from.x, other.to.x) > gap
}

fn Segment.span_near(self, corner: Vector, reach: F64) -> Span {
  (course, way) = (@course(), corner - @from)
  size = course.dot(course)
  if size == 0.0 {
    return if way.length() <= reach { whole } else { nothing }
  }

  room = reach * reach * size - course.cross(way) * course.cross(way)
  if room < 0.0 { return nothing }
  Span {
    start: (course.dot(way) - room.sqrt()) / size,
    end: (course.dot(way) + room.sqrt()) / size,
  }
}

// The part that's within `reach` of an edge, measured square to it.
fn Segment.span_beside(self, edge: Segment, reach: F64) -> Span {
  (course, from, to) = (edge.course(), @from - edge.from, @to - edge.from)
  width = reach * course.length()
  span_between(course.dot(from), course.dot(to), 0.0, course.dot(course))
    .within(span_between(course.cross(from), course.cross(to), -width, width))
}

// Where a value that goes steadily from `first` to `last` is from `low` to `high`.
fn span_between(first: F64, last: F64, low: F64, high: F64) -> Span {
  if max(first, last) < low or min(first, last) > high { return nothing }
  if first == last { return whole }
  (one, other) = ((low - first) / (last - first), (high - first) / (last - first))
  Span { start: min(one, other), end: max(one, other) }
}
