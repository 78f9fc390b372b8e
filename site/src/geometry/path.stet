// Writes geometry as SVG path data, in millimeters.
import ./figure { Figure }
import ./point { Point, Vector, mm, per_mm }
import ./ring { Ring }
import ./segment { Segment }

pub fn of_line(points: [Point]) -> Text {
  if points.is_empty() { return "" }
  "M" + points.map(point => "{mm(point.x)} {mm(point.y)}").join("L")
}

pub fn of_rings(rings: [Ring]) -> Text { rings.map(line => of_line(line) + "Z").join("") }
pub fn of_figure(figure: Figure) -> Text { of_rings(figure.rings) }

pub fn of_segments(segments: [Segment]) -> Text {
  segments.map(each => of_line([each.from.nearest_point(), each.to.nearest_point()])).join("")
}

// Each point becomes a stroke of no length, which a round cap shows as a dot.
pub fn of_dots(points: [Point]) -> Text { points.map(point => of_line([point]) + "h0").join("") }

pub fn in_mm(length: F64) -> F64 { (length / F64(per_mm)).round_to(3) }

expect of_rings([[Point { x: 0, y: 5 }, Point { x: 120, y: 5 }, Point { x: 0, y: 31 }]])
  == "M0 0.5L12 0.5L0 3.1Z"
