// A straight line whose ends needn't be on the grid, and which parts of it lie in or near an outline.
import ./edge { Edge }
import ./point { Vector }

pub data Segment { from: Vector, to: Vector }

// A part of the line through a segment, which is itself from 0 to 1. It's empty if `start > end`.
pub data Span { start: F64, end: F64 }

const whole = Span { start: 0.0, end: 1.0 }
const nothing = Span { start: 1.0, end: 0.0 }

pub table Side | sign: F64 {
  left         | -1.0
  right        | 1.0
}

pub fn Segment.of(edge: Edge) -> Segment { Segment { from: edge.from.vector(), to: edge.to.vector() } }
pub fn Segment.course(self) -> Vector { @to - @from }

pub fn Segment.part(self, span: Span) -> Segment {
  Segment { from: @from + @course() * span.start, to: @from + @course() * span.end }
}

fn Span.within(self, other: Span) -> Span {
  Span { start: max(@start, other.start), end: min(@end, other.end) }
}

fn Span.is_empty(self) -> Bool { @start > @end }

// The parts that have the inside of the outline just to one side of them, in order. One that's a
// single point is where a corner touches. For ends on the grid, no rounding decides what crosses.
pub fn Segment.spans_inside(self, outline: [Segment], side: Side) -> List<Span> {
  course = @course()
  across = course.quarter_turned() * side.sign
  var crossings = List<F64>()
  for edge in outline {
    (from, to) = (edge.from - @from, edge.to - @from)
    (first, last) = (across.dot(from), across.dot(to))
    if (first > 0.0) == (last > 0.0) { continue }
    along = course.dot(from) + course.dot(to - from) * (first / (first - last))
    crossings.push(along / course.dot(course))
  }

  crossings.sort()
  List.filled_by(crossings.size / 2, i => Span { start: crossings[2 * i], end: crossings[2 * i + 1] })
    .map(span => span.within(whole))
    .filter(span => not span.is_empty())
}

// Whether some point is inside the outline, and farther than `reach` from all of it.
pub fn Segment.goes_deeper_than(self, reach: F64, outline: [Segment]) -> Bool {
  inside = @spans_inside(outline, :right)
  if inside.is_empty() { return false }

  var near = List<Span>()
  for edge in outline {
    for span in [@span_near(edge.from, reach), @span_beside(edge, reach)] {
      if not span.is_empty() { near.push(span) }
    }
  }

  near.sort_by(span => span.start)
  inside.any(span => not is_covered(span, near))
}

fn is_covered(span: Span, in_order: [Span]) -> Bool {
  var reached = span.start
  for next in in_order {
    if next.start > reached { break }
    if next.end >= span.end { return true }
    reached = max(reached, next.end)
  }

  false
}

fn Segment.span_near(self, corner: Vector, reach: F64) -> Span {
  (course, way) = (@course(), corner - @from)
  size = course.dot(course)
  room = reach * reach * size - course.cross(way) * course.cross(way)
  if room < 0.0 { return nothing }
  Span { start: (course.dot(way) - room.sqrt()) / size, end: (course.dot(way) + room.sqrt()) / size }
}

// The part that's within `reach` of an edge, measured square to it.
fn Segment.span_beside(self, edge: Segment, reach: F64) -> Span {
  (course, from, to) = (edge.course(), @from - edge.from, @to - edge.from)
  width = reach * course.length()
  span_between(course.dot(from), course.dot(to), 0.0, course.dot(course))
    .within(span_between(course.cross(from), course.cross(to), -width, width))
}

// Where a value that goes steadily from `first` to `last` is from `low` to `high`.
fn span_between(first: F64, last: F64, low: F64, high: F64) -> Span {
  if max(first, last) < low or min(first, last) > high { return nothing }
  if first == last { return whole }
  (one, other) = ((low - first) / (last - first), (high - first) / (last - first))
  Span { start: min(one, other), end: max(one, other) }
}
