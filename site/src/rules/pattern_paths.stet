// Writes the parts that every pattern has as SVG, in millimeters.
import ../geometry/point { mm }
import ./pattern { Mark, border, mark_reach, sheet_height, sheet_width }
import ./shape { Paper }

// The whole sheet, as an SVG viewBox in millimeters.
pub fn sheet_box(paper: Paper) -> Text {
  "{mm(-border)} {mm(-border)} {mm(sheet_width(paper))} {mm(sheet_height(paper))}"
}

pub fn sheet_path(paper: Paper) -> Text {
  "M{mm(-border)} {mm(-border)}H{mm(paper.width + border)}V{mm(paper.height + border)}H{mm(-border)}Z"
}

pub fn paper_path(paper: Paper) -> Text { "M0 0H{mm(paper.width)}V{mm(paper.height)}H0Z" }

pub fn marks_path(marks: [Mark]) -> Text { marks.map(mark => diamond_path(mark)).join("") }

fn diamond_path(mark: Mark) -> Text {
  (left, right) = (mm(mark.x - mark_reach), mm(mark.x + mark_reach))
  (top, bottom) = (mm(mark.y - mark_reach), mm(mark.y + mark_reach))
  "M{mm(mark.x)} {top}L{right} {mm(mark.y)}L{mm(mark.x)} {bottom}L{left} {mm(mark.y)}Z"
}
