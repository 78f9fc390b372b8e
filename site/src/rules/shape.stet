import json { Json }
import ../geometry/bounds { Bounds }
import ../geometry/figure { Figure, is_slid }
import ../geometry/point { Length, Point, Vector }
import ../geometry/ring { Ring }
import ./ink { Ink }

pub const shortest_side = 500

pub type PaperSide = Length where it >= shortest_side, "must be from 50 to 1200 mm"

pub data Paper { width: PaperSide = 4200, height: PaperSide = 3000 }
pub Paper is Json

pub fn Paper.holds(self, figure: Figure) -> Bool {
  claim result == every line in figure.rings {
    every point in line { point.x <= @width and point.y <= @height }
  }

  figure.rings.all(ring => ring.all(point => point.x <= @width and point.y <= @height))
}

// The nearest place that's on the paper.
pub fn Paper.nearest(self, place: Vector) -> Vector {
  Vector { x: place.x.clamp(0.0, F64(@width)), y: place.y.clamp(0.0, F64(@height)) }
}

pub fn Paper.confine(self, line: Ring) -> Ring {
  line.map(point => @nearest(point.vector()).nearest_point())
}

// As much of a move as leaves the figure on the paper. The figure mustn't be larger than that.
pub fn Paper.allowed_move(self, figure: Figure, across: Int, down: Int) -> (Int, Int) {
  bounds = figure.bounds()
  (
    min(max(across, -bounds.left), @width - bounds.right),
    min(max(down, -bounds.top), @height - bounds.bottom),
  )
}

// The ways in which an outline can change, each of which needs the artist's approval.
pub table Alteration | question: Str                    | outcome: Str {
  center_traced      | "Leave a center in"              | "Center traced"
  bridged            | "Add bridges to"                 | "Bridges added"
  filled             | "Fill in a center of"            | "Center filled in"
  widened            | "Widen a strip in"               | "Strip widened"
  reshaped           | "Change the outline of"          | "Reshaped by hand"
  taken_back         | "Go back to the last outline of" | "Change taken back"
}

pub Alteration is Json

// An approved change. `corner` is the top left of the outline that replaced `before`, which shows
// how far the shape has been moved since.
pub data Revision { alteration: Alteration, before: Figure, corner: Point }
pub Revision is Json

pub data Shape {
  key id: Int,
  name: Text,
  ink: Ink,
  figure: Figure,
  revisions: List<Revision> = [],
  // No offer of fewer stencils may take it past a shape that it touches.
  keeps_place: Bool = false,
  // It's brushed again, through the same opening.
  has_second_coat: Bool = false,
}

pub Shape is Json

// Its switches are off, and it gets its id when it's added to a drawing.
pub fn Shape.new(name: Str, color: Ink, take figure: Figure) -> Shape {
  Shape { id: 0, name, ink: color, figure }
}

pub spec fn is_same_outline(before: Figure, after: Figure) -> Bool {
  any across: Int, down: Int { is_slid(before, after, across, down) }
}

// The outline as it was before the last approved change, at the place where the shape is now.
// Returns none if it has never changed, or if the paper has since become too small for it.
pub fn Shape.earlier_figure(self, paper: Paper) -> Figure? {
  Revision { before, corner, .. } = try @revisions.last()
  (then, now) = (before.bounds(), @figure.bounds())
  if then.width() > paper.width or then.height() > paper.height { return none }
  (across, down) = paper.allowed_move(before, now.left - corner.x, now.top - corner.y)
  before.slid(across, down)
}

// What was done to an earlier version of this shape, if that was one step ago.
pub fn Shape.alteration_since(self, earlier: Shape) -> Alteration {
  @revisions.get(earlier.revisions.size)?.alteration else :taken_back
}

// A change to an outline that's waiting for the artist's answer.
pub data Proposal { shape_id: Int, alteration: Alteration, before: Figure, after: Figure }

pub fn Shape.propose(self, alteration: Alteration, after: Figure) -> Proposal {
  Proposal { shape_id: @id, alteration, before: @figure, after }
}

// The box round the edges that only one of the two outlines has.
pub fn Proposal.changed_part(self) -> Bounds {
  (before, after) = (@before.edges(), @after.edges())
  (in_before, in_after) = (Set.of(before), Set.of(after))
  changed = (before + after).filter(edge => in_before.has(edge) != in_after.has(edge))
  if changed.is_empty() { return @after.bounds() }
  Bounds.around(changed.flat_map(edge => [edge.from, edge.to]))
}
