// Shows that each shape is cut just once, and that a second coat changes nothing that's cut.
part of pattern

// The rule that the printer relies on, from the drawing right through to what's cut.
pub proof fn each_shape_is_cut_once(drawing: Drawing) {
  spec patterns = patterns_for(drawing, separate(drawing))

  require separate(drawing) returns _ and patterns_for(drawing, separate(drawing)) returns _

  claim every shape in drawing.shapes {
    any pattern in patterns { pattern.shapes.has(shape) }
  }

  claim every pattern in patterns {
    every shape in pattern.shapes { drawing.shapes.has(shape) }
  }

  claim every a, one in patterns {
    every b, other in patterns {
      every i, first in one.shapes {
        every j, second in other.shapes { first.id != second.id or (a == b and i == j) }
      }
    }
  } by {
    spec stencils = separate(drawing).stencils
    prove first == drawing.shapes[stencils[a][i]] and second == drawing.shapes[stencils[b][j]]
    rises_throughout(stencils[a], min(i, j), max(i, j))
  }

  spec (stencils, stencil_of) = (separate(drawing).stencils, separate(drawing).stencil_of)
  prove every layer, shape in drawing.shapes { patterns[stencil_of[layer]].shapes.has(shape) } by {
    spec layers = stencils[stencil_of[layer]]
    prove layers.has(layer)
  }
}

proof fn rises_throughout(layers: [Int], low: Int, high: Int) {
  require 0 <= low <= high < layers.size and every i in 1..layers.size { layers[i - 1] < layers[i] }
  claim low == high or layers[low] < layers[high]
}

// Two drawings that differ only in their second coats have the same patterns, but for the switches.
pub proof fn second_coats_change_no_pattern(one: Drawing, other: Drawing) {
  spec first = patterns_for(one, separate(one))
  spec second = patterns_for(other, separate(other))

  require separate(one) returns _ and patterns_for(one, separate(one)) returns _
  require separate(other) returns _ and patterns_for(other, separate(other)) returns _
  require (one.paper, one.limits) == (other.paper, other.limits)
  require differ_only_in_coats(one.shapes, other.shapes)

  claim separate(one) == separate(other)
  claim first.size == second.size and every i, sheet in first {
    (sheet.number, sheet.paper, sheet.marks) == (second[i].number, second[i].paper, second[i].marks)
      and differ_only_in_coats(sheet.shapes, second[i].shapes)
  }

  prove constraints_of(one.shapes, one.limits) == constraints_of(other.shapes, other.limits)
  prove one.shapes.map(shape => shape.ink) == other.shapes.map(shape => shape.ink)
}

spec fn differ_only_in_coats(one: [Shape], other: [Shape]) -> Bool {
  one.size == other.size and every i, shape in one {
    other[i] == Shape { ..shape, has_second_coat: other[i].has_second_coat }
  }
}
