// The steps of the printing. Each stencil has one, and second coats go in extra steps among those.
// As in a separation, shapes are known by their layers, and stencils are counted from 0.
import ../geometry/figure { are_outlines_clear, outlines_are_clear_both_ways, share_no_ink }
import ./drawing { Drawing }
import ./relation { are_safe_together }
import ./separation { Separation, lists_stencil, separate }
import ./shape { Shape }

// A step's place in the printing, which goes by these fields in order. `latest` is the last stencil
// to have had its first coat once the step is done.
pub data Turn { latest: Int, is_second_coat: Bool, stencil: Int }
pub Turn is Ordered

// One stencil is laid on the paper, and `layers` are brushed through it, once the openings of those
// in `covered` have been covered.
pub data Step { key turn: Turn, layers: List<Int>, covered: List<Int> = [] }

pub fn steps_for(drawing: Drawing, separation: Separation) -> List<Step> {
  spec shapes = drawing.shapes

  proved require separate(drawing) returns _ and separation == separate(drawing)

  // A shape with the switch on is inked exactly twice, and any other exactly once.
  claim every layer, shape in shapes {
    coats_of(layer, result) == if shape.has_second_coat { 2 } else { 1 }
  }

  // Every coat goes through the shape's own stencil.
  claim every step in result {
    every layer in step.layers { separation.stencil_of.get(layer) == step.turn.stencil }
  }

  // Each stencil is brushed whole for its first coat.
  claim every stencil, layers in separation.stencils {
    result.has(Step { turn: Turn { latest: stencil, is_second_coat: false, stencil }, layers })
  }

  // Any other step is a second coat, and comes later than its stencil's first.
  claim every step in result {
    if step.turn.is_second_coat {
      step.turn.stencil <= step.turn.latest
    } else {
      step.turn.stencil == step.turn.latest
    }
  }

  // No two steps have one turn, so a stencil's second coats at one point share a step.
  claim are_in_turn(result)

  // A coat never comes after any coat of a shape that lies on top, unless no one could tell.
  claim every j, later in result {
    every i in 0..=j {
      every upper in result[i].layers {
        every lower in later.layers {
          if lower < upper {
            share_no_ink(shapes[lower].figure, shapes[upper].figure)
              and are_outlines_clear(shapes[lower].figure, shapes[upper].figure, 0)
          }
        }
      }
    }
  }

  // Ink can't stray through another opening: each that's within the brush margin of one that's
  // brushed either gets the same ink in that step, or is covered.
  claim every step in result {
    every brushed in step.layers {
      every other, stencil in separation.stencil_of {
        if stencil == step.turn.stencil { is_spared(other, brushed, step, drawing) }
      }
    }
  } by {
    if stencil == step.turn.stencil {
      covering_is_enough(other, brushed, step, drawing, separation)
    }
  }

  // A second coat can wait no longer: either no stencil is left, or the next one covers it.
  claim every step in result {
    every layer in step.layers {
      if step.turn.is_second_coat { cannot_wait(layer, step.turn.latest, shapes, separation) }
    }
  }

  due = List.filled_by(drawing.shapes.size, layer => {
    second_coat_after(layer, drawing.shapes, separation)
  })

  in_turn(drawing, separation, due)
}

spec fn coats_of(layer: Int, steps: [Step]) -> Int {
  steps.sum(step => step.layers.count(brushed => brushed == layer))
}

spec fn are_in_turn(steps: [Step]) -> Bool {
  every j in 0..steps.size {
    every i in 0..j { steps[i].turn < steps[j].turn }
  }
}

spec fn is_spared(other: Int, brushed: Int, step: Step, drawing: Drawing) -> Bool {
  spec (a, b) = (drawing.shapes[other], drawing.shapes[brushed])

  (step.layers.has(other) and a.ink == b.ink)
    or step.covered.has(other)
    or (share_no_ink(a.figure, b.figure)
      and are_outlines_clear(a.figure, b.figure, drawing.limits.brush))
}

spec fn cannot_wait(layer: Int, latest: Int, shapes: [Shape], separation: Separation) -> Bool {
  latest + 1 == separation.stencils.size or any upper in layer + 1..shapes.size {
    separation.stencil_of[upper] == latest + 1
      and shapes[layer].figure.overlaps(shapes[upper].figure)
  }
}

// The last stencil that a shape's second coat can wait for, if it gets one. Any later, it would go
// over a shape that lies on top of it.
fn second_coat_after(layer: Int, shapes: [Shape], separation: Separation) -> Int? {
  proved require 0 <= layer < shapes.size and separation.stencil_of.size == shapes.size
  claim (result is not none) == shapes[layer].has_second_coat
  claim if result is some(last) {
    last < separation.stencils.size
      and cannot_wait(layer, last, shapes, separation)
      and every upper in layer + 1..shapes.size {
        if shapes[layer].figure.overlaps(shapes[upper].figure) {
          last < separation.stencil_of[upper]
        }
      }
  }

  if not shapes[layer].has_second_coat { return none }
  var latest: Int = separation.stencils.size - 1
  for upper in layer + 1..shapes.size {
    stencil = separation.stencil_of[upper]
    if stencil <= latest and shapes[layer].figure.overlaps(shapes[upper].figure) {
      latest = stencil - 1
    }
  }

  latest
}

// Those of a stencil's layers that aren't brushed, but are within the brush margin of one that is.
fn to_cover(own: [Int], brushed: [Int], drawing: Drawing) -> List<Int> {
  claim leaves_none_bare(own, brushed, result, drawing)

  own.filter(layer => {
    figure = drawing.shapes[layer].figure
    not brushed.has(layer) and brushed.any(other => {
      not figure.is_outline_farther_than(drawing.shapes[other].figure, drawing.limits.brush)
    })
  })
}

spec fn leaves_none_bare(own: [Int], brushed: [Int], covered: [Int], drawing: Drawing) -> Bool {
  spec (shapes, brush) = (drawing.shapes, drawing.limits.brush)

  every layer in own {
    brushed.has(layer) or covered.has(layer) or every other in brushed {
      shapes.get(layer) is some(a)
        and shapes.get(other) is some(b)
        and are_outlines_clear(a.figure, b.figure, brush)
    }
  }
}

// `due` has the stencil that each layer's second coat comes after.
fn in_turn(drawing: Drawing, separation: Separation, due: [Int?]) -> List<Step> {
  spec stencil_of = separation.stencil_of

  proved require due.size == stencil_of.size
  proved require every number, layers in separation.stencils {
    lists_stencil(layers, stencil_of, number)
  }

  proved require every layer, own in stencil_of {
    0 <= own < separation.stencils.size
      and if due[layer] is some(last) { own <= last < separation.stencils.size }
  }

  claim every layer, last in due { coats_of(layer, result) == 1 + Int(last is not none) }
  claim every step in result { is_due(step, stencil_of, due) }
  claim every step in result { covers_the_rest(step, drawing, separation) }
  claim every stencil, layers in separation.stencils {
    result.has(Step { turn: Turn { latest: stencil, is_second_coat: false, stencil }, layers })
  }

  claim are_in_turn(result)

  var steps = List<Step>()
  for latest, own in separation.stencils {
    // The steps stay in turn, since all so far come before this stencil's first coat.
    invariant are_in_turn(steps) and every step in steps { step.turn.latest < latest }
    invariant every step in steps { is_due(step, stencil_of, due) }
    invariant every layer, last in due {
      coats_of(layer, steps)
        == Int(stencil_of[layer] < latest) + Int(last is some(after) and after < latest)
    }

    steps.push(Step { turn: Turn { latest, is_second_coat: false, stencil: latest }, layers: own })
    proof each_is_listed_once(own)
    for stencil in 0..=latest {
      // The steps stay in turn, since all so far come before the one that may be added here.
      invariant are_in_turn(steps)
        and every step in steps { step.turn < Turn { latest, is_second_coat: true, stencil } }
      invariant every step in steps { is_due(step, stencil_of, due) }
      invariant every layer, last in due {
        coats_of(layer, steps)
          == Int(stencil_of[layer] <= latest) + Int(
            last is some(after)
              and (after < latest or (after == latest and stencil_of[layer] < stencil))
          )
      }

      layers = separation.stencils[stencil].filter(layer => due[layer] == latest)
      proof each_is_listed_once(separation.stencils[stencil])
      prove every layer, last in due {
        layers.count(brushed => brushed == layer)
          == Int(stencil_of[layer] == stencil and last == latest)
      }

      if layers.is_empty() { continue }
      covered = to_cover(separation.stencils[stencil], layers, drawing)
      steps.push(Step { turn: Turn { latest, is_second_coat: true, stencil }, layers, covered })
    }
  }

  steps
}

// All that the step brushes is on its stencil, and due for a coat at its turn.
spec fn is_due(step: Step, stencil_of: [Int], due: [Int?]) -> Bool {
  step.turn.stencil <= step.turn.latest and every layer in step.layers {
    stencil_of.get(layer) == step.turn.stencil
      and if step.turn.is_second_coat {
        due.get(layer) == some(some(step.turn.latest))
      } else {
        step.turn.latest == step.turn.stencil
      }
  }
}

spec fn covers_the_rest(step: Step, drawing: Drawing, separation: Separation) -> Bool {
  separation.stencils.get(step.turn.stencil) is some(own)
    and leaves_none_bare(own, step.layers, step.covered, drawing)
}

// Two inks that are both brushed were sorted far enough apart, and `to_cover` sees to the rest.
proof fn covering_is_enough(
  other: Int,
  brushed: Int,
  step: Step,
  drawing: Drawing,
  separation: Separation,
) {
  spec (shapes, own) = (drawing.shapes, separation.stencils[step.turn.stencil])

  require covers_the_rest(step, drawing, separation) and own.has(other) and step.layers.has(brushed)
  require 0 <= other < shapes.size and 0 <= brushed < shapes.size
  require other == brushed
    or are_safe_together(shapes[min(other, brushed)], shapes[max(other, brushed)], drawing.limits)

  claim is_spared(other, brushed, step, drawing)

  outlines_are_clear_both_ways(shapes[brushed].figure, shapes[other].figure, drawing.limits.brush)
}

proof fn each_is_listed_once(layers: [Int]) {
  require every i in 1..layers.size { layers[i - 1] < layers[i] }
  claim every layer: Int {
    layers.count(listed => listed == layer) == Int(layers.has(layer))
  }

  claim every layer in layers { layer >= layers[0] }

  if layers.size > 0 { each_is_listed_once(layers[1..]) }
}
