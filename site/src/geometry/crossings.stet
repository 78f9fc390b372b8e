// Says what it is to be inside an outline: a line that goes right from there crosses the outline an
// odd number of times. All of this is for claims, and none of it runs.
import ./edge { Edge, are_edges_clear, are_points_clear, between }
import ./point { Point }

part proofs/crossings

spec fn top(edge: Edge) -> Point {
  if edge.from.y <= edge.to.y { edge.from } else { edge.to }
}

spec fn bottom(edge: Edge) -> Point {
  if edge.from.y <= edge.to.y { edge.to } else { edge.from }
}

spec fn height(edge: Edge) -> Int { bottom(edge).y - top(edge).y }

// An edge has its top end but not its bottom one, so a line through a corner isn't counted twice.
spec fn spans(edge: Edge, y: Int) -> Bool { top(edge).y <= y < bottom(edge).y }

// How far across an edge is where it's level with `y`, times its height.
spec fn x_at(edge: Edge, y: Int) -> Int {
  between(top(edge).x, bottom(edge).x, y - top(edge).y, height(edge))
}

// This is positive if the edge is to the right of the point, and 0 if it goes through it.
spec fn lead(edge: Edge, point: Point) -> Int { x_at(edge, point.y) - point.x * height(edge) }

// An edge that goes through the point itself only counts if it runs upward.
pub spec fn passes_right_of(edge: Edge, point: Point) -> Bool {
  spans(edge, point.y)
    and (lead(edge, point) > 0 or (lead(edge, point) == 0 and edge.to.y < edge.from.y))
}

pub spec fn is_inside(edges: [Edge], point: Point) -> Bool {
  edges.count(edge => passes_right_of(edge, point)) % 2 == 1
}
