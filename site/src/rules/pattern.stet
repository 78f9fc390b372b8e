// A pattern is what's cut from one sheet. It's measured from the corner of the paper, as the shapes
// are, and has a border all round for the alignment marks.
import ../geometry/point { mm }
import ./drawing { Drawing, widest_strip }
import ./ink { Ink }
import ./separation { Separation, constraints_of, separate }
import ./shape { Paper, Shape }

pub const border = 300

// A mark is a diamond that reaches this far from its middle.
pub const mark_reach = 40

pub data Mark { x: Int, y: Int }

pub data Pattern { key number: Int, paper: Paper, marks: List<Mark>, shapes: List<Shape> }

// Three are at corners and the fourth isn't, so a sheet that's turned or face down won't match.
pub fn marks_for(paper: Paper) -> List<Mark> {
  claim result.size == 4

  // More than the strongest strip that can be asked for is left on each side of a mark.
  spec room = mark_reach + widest_strip
  claim every mark in result {
    -border + room < mark.x < paper.width + border - room
      and (-border + room < mark.y < -room
        or paper.height + room < mark.y < paper.height + border - room)
  }

  (left, top) = (-border / 2, -border / 2)
  (right, bottom) = (paper.width + border / 2, paper.height + border / 2)
  [
    Mark { x: left, y: top },
    Mark { x: right, y: top },
    Mark { x: left, y: bottom },
    Mark { x: paper.width * 3 / 4, y: bottom },
  ]
}

// The patterns are numbered from 1, in the order that they're printed.
pub fn patterns_for(drawing: Drawing, separation: Separation) -> List<Pattern> {
  claim result.size == separation.stencils.size
  claim every pattern in result {
    pattern.paper == drawing.paper and pattern.marks == marks_for(drawing.paper)
  }

  claim every i, layers in separation.stencils {
    result[i].number == i + 1
      and result[i].shapes.size == layers.size
      and every j, layer in layers { drawing.shapes.get(layer) == result[i].shapes[j] }
  }

  marks = marks_for(drawing.paper)
  List.filled_by(separation.stencils.size, i => Pattern {
    number: i + 1,
    paper: drawing.paper,
    marks,
    shapes: separation.stencils[i].map(layer => drawing.shapes[layer]),
  })
}

// The rule that the printer relies on, from the drawing right through to what's cut.
pub proof fn each_shape_is_cut_once(drawing: Drawing) {
  spec patterns = patterns_for(drawing, separate(drawing))

  require separate(drawing) returns _ and patterns_for(drawing, separate(drawing)) returns _

  claim every shape in drawing.shapes {
    any pattern in patterns { pattern.shapes.has(shape) }
  }

  claim every pattern in patterns {
    every shape in pattern.shapes { drawing.shapes.has(shape) }
  }

  claim every a, one in patterns {
    every b, other in patterns {
      every i, first in one.shapes {
        every j, second in other.shapes { first.id != second.id or (a == b and i == j) }
      }
    }
  } by {
    spec stencils = separate(drawing).stencils
    prove first == drawing.shapes[stencils[a][i]] and second == drawing.shapes[stencils[b][j]]
    rises_throughout(stencils[a], min(i, j), max(i, j))
  }

  spec (stencils, stencil_of) = (separate(drawing).stencils, separate(drawing).stencil_of)
  prove every layer, shape in drawing.shapes { patterns[stencil_of[layer]].shapes.has(shape) } by {
    spec layers = stencils[stencil_of[layer]]
    prove layers.has(layer)
  }
}

proof fn rises_throughout(layers: [Int], low: Int, high: Int) {
  require 0 <= low <= high < layers.size and every i in 1..layers.size { layers[i - 1] < layers[i] }
  claim low == high or layers[low] < layers[high]
}

// Two drawings that differ only in their second coats have the same patterns, but for the switches.
pub proof fn second_coats_change_no_pattern(one: Drawing, other: Drawing) {
  spec first = patterns_for(one, separate(one))
  spec second = patterns_for(other, separate(other))

  require separate(one) returns _ and patterns_for(one, separate(one)) returns _
  require separate(other) returns _ and patterns_for(other, separate(other)) returns _
  require (one.paper, one.limits) == (other.paper, other.limits)
  require differ_only_in_coats(one.shapes, other.shapes)

  claim separate(one) == separate(other)
  claim first.size == second.size and every i, sheet in first {
    (sheet.number, sheet.paper, sheet.marks) == (second[i].number, second[i].paper, second[i].marks)
      and differ_only_in_coats(sheet.shapes, second[i].shapes)
  }

  prove constraints_of(one.shapes, one.limits) == constraints_of(other.shapes, other.limits)
  prove one.shapes.map(shape => shape.ink) == other.shapes.map(shape => shape.ink)
}

spec fn differ_only_in_coats(one: [Shape], other: [Shape]) -> Bool {
  one.size == other.size and every i, shape in one {
    other[i] == Shape { ..shape, has_second_coat: other[i].has_second_coat }
  }
}

// The base sheet has only the marks. It stays under the paper, and each stencil is lined up on it.
pub fn base_for(paper: Paper) -> Pattern {
  claim result.paper == paper and result.marks == marks_for(paper) and result.shapes.is_empty()

  Pattern { number: 0, paper, marks: marks_for(paper), shapes: [] }
}

pub fn Pattern.is_base(self) -> Bool { @number == 0 }

pub fn Pattern.name(self) -> Text {
  if @is_base() { "Base sheet" } else { "Stencil {@number}" }
}

pub fn Pattern.has(self, shape_id: Int) -> Bool { @shapes.any(shape => shape.id == shape_id) }

pub fn Pattern.inks(self) -> List<Ink> { inks_of(@shapes) }

pub fn inks_of(shapes: [Shape]) -> List<Ink> {
  var inks = List<Ink>()
  for shape in shapes {
    if not inks.has(shape.ink) { inks.push(shape.ink) }
  }

  inks
}

pub fn Pattern.ink_names(self) -> Text { @inks().map(each => each.name).join(", ") }

// Lists the openings of some of its shapes, as in "1 (Sun), 4 (Eye)".
pub fn Pattern.openings_for(self, wanted: [Shape]) -> Text {
  var openings = List<Text>()
  for i, shape in @shapes {
    if wanted.any(each => each.id == shape.id) { openings.push("{i + 1}\u{a0}({shape.name})") }
  }

  openings.join(", ")
}

pub fn sheet_width(paper: Paper) -> Int { paper.width + 2 * border }
pub fn sheet_height(paper: Paper) -> Int { paper.height + 2 * border }

// The whole sheet, as an SVG viewBox in millimeters.
pub fn sheet_box(paper: Paper) -> Text {
  "{mm(-border)} {mm(-border)} {mm(sheet_width(paper))} {mm(sheet_height(paper))}"
}

pub fn sheet_path(paper: Paper) -> Text {
  "M{mm(-border)} {mm(-border)}H{mm(paper.width + border)}V{mm(paper.height + border)}H{mm(-border)}Z"
}

pub fn paper_path(paper: Paper) -> Text { "M0 0H{mm(paper.width)}V{mm(paper.height)}H0Z" }

pub fn marks_path(marks: [Mark]) -> Text { marks.map(mark => mark.path()).join("") }

fn Mark.path(self) -> Text {
  (left, right) = (mm(@x - mark_reach), mm(@x + mark_reach))
  (top, bottom) = (mm(@y - mark_reach), mm(@y + mark_reach))
  "M{mm(@x)} {top}L{right} {mm(@y)}L{mm(@x)} {bottom}L{left} {mm(@y)}Z"
}

test "the marks don't match themselves on a sheet that's turned or face down" (paper: Paper) {
  marks = marks_for(paper)
  (width, height) = (paper.width, paper.height)
  for (flips_x, flips_y, swaps) in List.filled_by(7, i => (i % 2 == 0, i % 4 < 2, i < 4)) {
    turned = marks.map(mark => {
      x = if flips_x { width - mark.x } else { mark.x }
      y = if flips_y { height - mark.y } else { mark.y }
      if swaps { Mark { x: y, y: x } } else { Mark { x, y } }
    })

    expect not turned.all(mark => marks.has(mark))
  }
}
