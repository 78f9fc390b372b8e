// Turns what a hand or a picture gives into rings that can be cut.
import math { pi }
import ./bounds { nearby_pairs }
import ./edge { Edge }
import ./point { Point, Vector }
import ./ring { Ring, edge_at, edges_of, twice_area, without_repeats }
import ./segment { gap_between }

// A curve is drawn as straight pieces that stray no farther than this from it.
const smoothness = 1.0

// A point that a curve passes through, either smoothly or with a corner.
pub data Knot { place: Vector, is_corner: Bool = false }

// A closed Catmull-Rom curve.
pub fn curve_through(knots: [Knot]) -> Ring {
  var places = List<Vector>()
  for i, knot in knots {
    next = knots[(i + 1) % knots.size]
    length = knot.place.distance_to(next.place)
    leaving = knot.place + heading_at(knots, i) * (length / 3.0)
    arriving = next.place - heading_at(knots, (i + 1) % knots.size) * (length / 3.0)
    steps = if knot.is_corner and next.is_corner { 1 } else { 24 }
    for step in 0..steps {
      places.push(bezier(knot.place, leaving, arriving, next.place, F64(step) / F64(steps)))
    }
  }

  simplified(places, smoothness)
}

fn heading_at(knots: [Knot], i: Int) -> Vector {
  if knots[i].is_corner { return Vector {} }
  (before, after) = (knots[(i + knots.size - 1) % knots.size], knots[(i + 1) % knots.size])
  ((knots[i].place - before.place).unit() + (after.place - knots[i].place).unit()).unit() * 1.1
}

fn bezier(a: Vector, b: Vector, c: Vector, d: Vector, t: F64) -> Vector {
  rest = 1.0 - t
  a * rest.powi(3) + b * (3.0 * rest * rest * t) + c * (3.0 * rest * t * t) + d * t.powi(3)
}

// The oval that fills the box between two opposite corners.
pub fn oval(corner: Vector, opposite: Vector) -> Ring {
  (middle, half) = ((corner + opposite) / 2.0, (opposite - corner) / 2.0)
  radius = max(half.x.abs(), half.y.abs())
  count = 4 * (pi * (radius / smoothness / 2.0).sqrt() / 4.0).ceil().to_int_clamped(3)
  without_repeats(List.filled_by(count, i => {
    arm = Vector { x: 1.0 }.turned(360.0 * F64(i) / F64(count))
    (middle + Vector { x: arm.x * half.x, y: arm.y * half.y }).nearest_point()
  }))
}

// Drops the points that a closed line can do without, by the Douglas-Peucker method.
pub fn simplified(places: [Vector], tolerance: F64) -> Ring {
  first = places.first() else return []
  closed = places.list() + [first]
  var is_kept = List.filled(closed.size, false)
  var stretches: List<(Int, Int)> = [(0, places.size)]
  while stretches.pop() is some((from, to)) {
    is_kept[from] = true
    chord = Edge { from: closed[from].nearest_point(), to: closed[to].nearest_point() }
    strays = closed[from + 1..to].map(place => chord.nearest(place).distance_to(place))
    farthest = strays.find_max_by(stray => stray) else continue
    if strays[farthest] > tolerance {
      stretches.extend([(from, from + 1 + farthest), (from + 1 + farthest, to)])
    }
  }

  var line: Ring = []
  for i, place in places {
    if is_kept[i] { line.push(place.nearest_point()) }
  }

  without_repeats(line)
}

// A hand seldom stops just where it began, so a line that crosses itself keeps its largest loop.
// Returns none if the others come to more than a twentieth of that, since they were then meant.
pub fn untangled(tangled: Ring) -> Ring? {
  var loops = loops_of(tangled)
  loops.sort_by(line => twice_area(line).abs())
  kept = loops.pop() else panic("a line is at least one loop")
  dropped = loops.sum(line => twice_area(line).abs())
  if 20 * dropped > twice_area(kept).abs() { none } else { kept }
}

// Splits a line where it meets itself, until no part does. A part always has fewer points.
fn loops_of(tangled: Ring) -> List<Ring> {
  var loops = List<Ring>(), waiting: List<Ring> = [tangled]
  while waiting.pop() is some(part) {
    line = without_repeats(part)
    if first_crossing(line) is some((i, j)) {
      meeting = meeting_of(edge_at(line, i), edge_at(line, j))
      waiting.push(line[i + 1..=j].list() + [meeting])
      waiting.push(line[..=i].list() + [meeting] + line[j + 1..].list())
    } else {
      loops.push(line)
    }
  }

  loops
}

fn first_crossing(line: Ring) -> (Int, Int)? {
  edges = edges_of(line)
  nearby_pairs(edges, 0)
    .first_where(((i, j)) => 1 < j - i < edges.size - 1 and edges[i].touches(edges[j]))
}

// The edges have to touch. If they lie along one line, this is an end of one of them.
fn meeting_of(a: Edge, b: Edge) -> Point {
  course = b.to.vector() - b.from.vector()
  turn = (a.to.vector() - a.from.vector()).cross(course)
  if turn == 0.0 { return gap_between(a, b).from.nearest_point() }
  a.at((b.from.vector() - a.from.vector()).cross(course) / turn).nearest_point()
}
