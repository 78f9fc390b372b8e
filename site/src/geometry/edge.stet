// One straight piece of an outline, and the exact test of how close two of them come.
import ./point { Length, Point, Vector, longest }

part proofs/edge

pub data Edge { from: Point, to: Point }

type Span = Int where -longest <= it <= longest

// A direction, of any length, along which two edges can be compared.
data Axis { x: Span, y: Span }

// Where the point that's `part / whole` of the way from `from` to `to` lies, times `whole`.
pub spec fn between(from: Int, to: Int, part: Int, whole: Int) -> Int {
  (whole - part) * from + part * to
}

pub spec fn are_points_clear(a: Edge, b: Edge, i: Int, j: Int, whole: Int, gap: Int) -> Bool {
  across = between(b.from.x, b.to.x, j, whole) - between(a.from.x, a.to.x, i, whole)
  down = between(b.from.y, b.to.y, j, whole) - between(a.from.y, a.to.y, i, whole)
  across * across + down * down > (gap * whole) * (gap * whole)
}

// Every point of one edge is farther than `gap` from every point of the other.
pub spec fn are_edges_clear(a: Edge, b: Edge, gap: Int) -> Bool {
  every whole: Int, i: Int, j: Int {
    if whole > 0 and 0 <= i <= whole and 0 <= j <= whole {
      are_points_clear(a, b, i, j, whole, gap)
    }
  }
}

// Two edges are clear of each other if their shadows on some axis are. The shortest way between
// them joins two of their ends or is square to one of them, so only those axes need trying.
pub fn Edge.is_farther_than(self, other: Edge, gap: Length) -> Bool {
  claim if result { are_edges_clear(self, other, gap) }

  // Most edges are far apart, which the first two settle cheaply.
  separates(Axis { x: 1, y: 0 }, self, other, gap)
    or separates(Axis { x: 0, y: 1 }, self, other, gap)
    or separates(@normal(), self, other, gap)
    or separates(other.normal(), self, other, gap)
    or separates(joining(@from, other.from), self, other, gap)
    or separates(joining(@from, other.to), self, other, gap)
    or separates(joining(@to, other.from), self, other, gap)
    or separates(joining(@to, other.to), self, other, gap)
}

pub fn Edge.touches(self, other: Edge) -> Bool { not @is_farther_than(other, 0) }

fn joining(from: Point, to: Point) -> Axis { Axis { x: to.x - from.x, y: to.y - from.y } }
fn Edge.normal(self) -> Axis { Axis { x: @from.y - @to.y, y: @to.x - @from.x } }
fn Axis.shadow(self, point: Point) -> Int { @x * point.x + @y * point.y }

// How far the shadow of `b` starts beyond the end of the shadow of `a`, times the axis's length.
fn Axis.lead(self, a: Edge, b: Edge) -> Int {
  min(@shadow(b.from), @shadow(b.to)) - max(@shadow(a.from), @shadow(a.to))
}

fn separates(axis: Axis, a: Edge, b: Edge, gap: Length) -> Bool {
  claim if result { are_edges_clear(a, b, gap) }

  lead = max(axis.lead(a, b), axis.lead(b, a))
  is_clear = lead > 0 and lead * lead > gap * gap * (axis.x * axis.x + axis.y * axis.y)
  proof if is_clear { clear_shadows_mean_clear_edges(axis, a, b, lead, gap) }
  is_clear
}

pub fn Edge.length(self) -> F64 { @from.vector().distance_to(@to.vector()) }

// The point that's this fraction of the way along.
pub fn Edge.at(self, fraction: F64) -> Vector {
  @from.vector() + (@to.vector() - @from.vector()) * fraction
}

// How far along the edge comes nearest to `target`, from 0 to 1.
pub fn Edge.fraction_nearest(self, target: Vector) -> F64 {
  if @from == @to { return 0.0 }
  course = @to.vector() - @from.vector()
  ((target - @from.vector()).dot(course) / course.dot(course)).clamp(0.0, 1.0)
}

pub fn Edge.nearest(self, target: Vector) -> Vector { @at(@fraction_nearest(target)) }

// A step of 1 toward the edge's right, which is where a figure has its opening.
pub fn Edge.inward(self) -> Vector { (@to.vector() - @from.vector()).unit().quarter_turned() }
