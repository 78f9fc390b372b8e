// A pattern is what's cut from one sheet. It's measured from the corner of the paper, as the shapes
// are, and has a border all round for the alignment marks.
import ./drawing { Drawing, widest_strip }
import ./ink { Ink }
import ./separation { Separation, constraints_of, separate }
import ./shape { Paper, Shape }

part proofs/pattern

pub const border = 300

// A mark is a diamond that reaches this far from its middle.
pub const mark_reach = 40

pub data Mark { x: Int, y: Int }

pub data Pattern { key number: Int, paper: Paper, marks: List<Mark>, shapes: List<Shape> }

// Three are at corners and the fourth isn't, so a sheet that's turned or face down won't match.
pub fn marks_for(paper: Paper) -> List<Mark> {
  claim result.size == 4

  // More than the strongest strip that can be asked for is left on each side of a mark.
  spec room = mark_reach + widest_strip
  claim every mark in result {
    -border + room < mark.x < paper.width + border - room
      and (-border + room < mark.y < -room
        or paper.height + room < mark.y < paper.height + border - room)
  }

  (left, top) = (-border / 2, -border / 2)
  (right, bottom) = (paper.width + border / 2, paper.height + border / 2)
  [
    Mark { x: left, y: top },
    Mark { x: right, y: top },
    Mark { x: left, y: bottom },
    Mark { x: paper.width * 3 / 4, y: bottom },
  ]
}

// The patterns are numbered from 1, in the order that they're printed.
pub fn patterns_for(drawing: Drawing, separation: Separation) -> List<Pattern> {
  claim result.size == separation.stencils.size
  claim every pattern in result {
    pattern.paper == drawing.paper and pattern.marks == marks_for(drawing.paper)
  }

  claim every i, layers in separation.stencils {
    result[i].number == i + 1
      and result[i].shapes.size == layers.size
      and every j, layer in layers { drawing.shapes.get(layer) == result[i].shapes[j] }
  }

  marks = marks_for(drawing.paper)
  List.filled_by(separation.stencils.size, i => Pattern {
    number: i + 1,
    paper: drawing.paper,
    marks,
    shapes: separation.stencils[i].map(layer => drawing.shapes[layer]),
  })
}

// The base sheet has only the marks. It stays under the paper, and each stencil is lined up on it.
pub fn base_for(paper: Paper) -> Pattern {
  claim result.paper == paper and result.marks == marks_for(paper) and result.shapes.is_empty()

  Pattern { number: 0, paper, marks: marks_for(paper), shapes: [] }
}

pub fn Pattern.is_base(self) -> Bool { @number == 0 }

pub fn Pattern.name(self) -> Text {
  if @is_base() { "Base sheet" } else { "Stencil {@number}" }
}

pub fn Pattern.has(self, shape_id: Int) -> Bool { @shapes.any(shape => shape.id == shape_id) }

// The hole that's cut for a shape. The pattern, its table and the steps all go by this number.
pub data Opening { number: Int, shape: read Shape }

// A stencil's openings are numbered from 1, from the bottom of the stack up.
pub fn Pattern.openings(self) -> List<Opening> {
  List.filled_by(@shapes.size, i => Opening { number: i + 1, shape: @shapes[i] })
}

pub fn Pattern.inks(self) -> List<Ink> { inks_of(@shapes) }

pub fn inks_of(shapes: [Shape]) -> List<Ink> {
  var inks = List<Ink>()
  for shape in shapes {
    if not inks.has(shape.ink) { inks.push(shape.ink) }
  }

  inks
}

pub fn Pattern.ink_names(self) -> Text { @inks().map(each => each.name).join(", ") }

pub fn sheet_width(paper: Paper) -> Int { paper.width + 2 * border }
pub fn sheet_height(paper: Paper) -> Int { paper.height + 2 * border }
