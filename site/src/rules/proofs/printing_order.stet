// Spells out what `steps_for` claims, and then has what's needed to prove it.
part of printing_order

// A shape with the switch on is inked exactly twice, and any other exactly once.
spec fn each_shape_gets_its_coats(steps: [Step], shapes: [Shape]) -> Bool {
  every layer, shape in shapes {
    coats_of(layer, steps) == if shape.has_second_coat { 2 } else { 1 }
  }
}

spec fn coats_of(layer: Int, steps: [Step]) -> Int {
  steps.sum(step => step.layers.count(brushed => brushed == layer))
}

spec fn each_coat_goes_through_its_stencil(steps: [Step], separation: Separation) -> Bool {
  every step in steps {
    every layer in step.layers { separation.stencil_of.get(layer) == step.turn.stencil }
  }
}

// That's for its first coat, when nothing is covered.
spec fn each_stencil_is_brushed_whole(steps: [Step], separation: Separation) -> Bool {
  every stencil, layers in separation.stencils {
    steps.has(Step { turn: Turn { latest: stencil, is_second_coat: false, stencil }, layers })
  }
}

// Any other step is a second coat, and comes later than its stencil's first.
spec fn second_coats_follow_first_coats(steps: [Step]) -> Bool {
  every step in steps {
    if step.turn.is_second_coat {
      step.turn.stencil <= step.turn.latest
    } else {
      step.turn.stencil == step.turn.latest
    }
  }
}

// No two steps have one turn, so a stencil's second coats at one point share a step.
spec fn are_in_turn(steps: [Step]) -> Bool {
  every j in 0..steps.size {
    every i in 0..j { steps[i].turn < steps[j].turn }
  }
}

// A coat never comes after any coat of a shape that lies on top, unless no one could tell.
spec fn lower_shapes_come_first(steps: [Step], shapes: [Shape]) -> Bool {
  every j, later in steps {
    every i in 0..=j {
      every upper in steps[i].layers {
        every lower in later.layers {
          if lower < upper {
            share_no_ink(shapes[lower].figure, shapes[upper].figure)
              and are_outlines_clear(shapes[lower].figure, shapes[upper].figure, 0)
          }
        }
      }
    }
  }
}

// Each opening that's within the brush margin of one that's brushed either gets the same ink in
// that step, or is covered.
spec fn no_ink_strays(step: Step, drawing: Drawing, separation: Separation) -> Bool {
  every brushed in step.layers {
    every other, stencil in separation.stencil_of {
      if stencil == step.turn.stencil { is_spared(other, brushed, step, drawing) }
    }
  }
}

spec fn is_spared(other: Int, brushed: Int, step: Step, drawing: Drawing) -> Bool {
  spec (a, b) = (drawing.shapes[other], drawing.shapes[brushed])

  (step.layers.has(other) and a.ink == b.ink)
    or step.covered.has(other)
    or (share_no_ink(a.figure, b.figure)
      and are_outlines_clear(a.figure, b.figure, drawing.limits.brush))
}

spec fn second_coats_come_late(steps: [Step], shapes: [Shape], separation: Separation) -> Bool {
  every step in steps {
    every layer in step.layers {
      if step.turn.is_second_coat { cannot_wait(layer, step.turn.latest, shapes, separation) }
    }
  }
}

// Either no stencil is left, or the next one has a shape that lies on top of this one.
spec fn cannot_wait(layer: Int, latest: Int, shapes: [Shape], separation: Separation) -> Bool {
  latest + 1 == separation.stencils.size or any upper in layer + 1..shapes.size {
    separation.stencil_of[upper] == latest + 1
      and shapes[layer].figure.overlaps(shapes[upper].figure)
  }
}

// The rest is about the parts of `steps_for`.

// After stencil `last`, nothing has been printed on top of the shape, and it can wait no longer.
spec fn is_last_chance(layer: Int, last: Int, shapes: [Shape], separation: Separation) -> Bool {
  last < separation.stencils.size
    and cannot_wait(layer, last, shapes, separation)
    and every upper in layer + 1..shapes.size {
      if shapes[layer].figure.overlaps(shapes[upper].figure) { last < separation.stencil_of[upper] }
    }
}

// Each layer is listed on its own stencil, and no second coat is due before its first.
spec fn can_be_put_in_turn(separation: Separation, due: [Int?]) -> Bool {
  spec (stencils, stencil_of) = (separation.stencils, separation.stencil_of)

  due.size == stencil_of.size
    and (every number, layers in stencils { lists_stencil(layers, stencil_of, number) })
    and every layer, own in stencil_of {
      0 <= own < stencils.size and if due[layer] is some(last) { own <= last < stencils.size }
    }
}

// The steps so far are in turn, and have just the coats that are due before `next`.
spec fn is_done_before(next: Turn, steps: [Step], separation: Separation, due: [Int?]) -> Bool {
  spec stencil_of = separation.stencil_of

  are_in_turn(steps)
    and (every step in steps { step.turn < next and is_due(step, stencil_of, due) })
    and every layer, last in due {
      coats_of(layer, steps)
        == Int(first_turn(stencil_of[layer]) < next)
          + Int(last is some(after) and second_turn(stencil_of[layer], after) < next)
    }
}

// All that the step brushes is on its stencil, and due for a coat at its turn.
spec fn is_due(step: Step, stencil_of: [Int], due: [Int?]) -> Bool {
  Turn { latest, is_second_coat, stencil } = step.turn

  (if is_second_coat { stencil <= latest } else { stencil == latest })
    and every layer in step.layers {
      stencil_of.get(layer) == stencil
        and if is_second_coat { due.get(layer) == some(some(latest)) }
    }
}

proof fn each_is_listed_once(layers: [Int]) {
  require every i in 1..layers.size { layers[i - 1] < layers[i] }
  claim every layer: Int {
    layers.count(listed => listed == layer) == Int(layers.has(layer))
  }

  claim every layer in layers { layer >= layers[0] }

  if layers.size > 0 { each_is_listed_once(layers[1..]) }
}

proof fn each_due_is_listed_once(stencil: Int, latest: Int, separation: Separation, due: [Int?]) {
  spec layers = separation.stencils[stencil].filter(layer => due[layer] == latest)

  require can_be_put_in_turn(separation, due) and 0 <= stencil < separation.stencils.size

  claim every layer, last in due {
    layers.count(brushed => brushed == layer)
      == Int(separation.stencil_of[layer] == stencil and last == latest)
  }

  each_is_listed_once(separation.stencils[stencil])
}

spec fn leaves_none_bare(own: [Int], brushed: [Int], covered: [Int], drawing: Drawing) -> Bool {
  spec (shapes, brush) = (drawing.shapes, drawing.limits.brush)

  every layer in own {
    brushed.has(layer) or covered.has(layer) or every other in brushed {
      shapes.get(layer) is some(a)
        and shapes.get(other) is some(b)
        and are_outlines_clear(a.figure, b.figure, brush)
    }
  }
}

spec fn covers_the_rest(step: Step, drawing: Drawing, separation: Separation) -> Bool {
  separation.stencils.get(step.turn.stencil) is some(own)
    and leaves_none_bare(own, step.layers, step.covered, drawing)
}

// Two inks that are both brushed were sorted far enough apart, and `to_cover` sees to the rest.
proof fn covering_is_enough(step: Step, drawing: Drawing, separation: Separation) {
  require separate(drawing) returns _ and separation == separate(drawing)
  require covers_the_rest(step, drawing, separation)
  require every layer in step.layers { separation.stencil_of.get(layer) == step.turn.stencil }
  claim no_ink_strays(step, drawing, separation)

  prove every brushed in step.layers {
    every other, stencil in separation.stencil_of {
      if stencil == step.turn.stencil { is_spared(other, brushed, step, drawing) }
    }
  } by {
    if stencil == step.turn.stencil { opening_is_spared(other, brushed, step, drawing, separation) }
  }
}

proof fn opening_is_spared(
  other: Int,
  brushed: Int,
  step: Step,
  drawing: Drawing,
  separation: Separation,
) {
  spec (shapes, own) = (drawing.shapes, separation.stencils[step.turn.stencil])

  require covers_the_rest(step, drawing, separation) and own.has(other) and step.layers.has(brushed)
  require 0 <= other < shapes.size and 0 <= brushed < shapes.size
  require other == brushed
    or are_safe_together(shapes[min(other, brushed)], shapes[max(other, brushed)], drawing.limits)

  claim is_spared(other, brushed, step, drawing)

  outlines_are_clear_both_ways(shapes[brushed].figure, shapes[other].figure, drawing.limits.brush)
}
