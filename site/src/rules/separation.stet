// Sorts a drawing's shapes onto stencils. A shape is known here by its layer, which is its position
// in the stack, counted from the bottom.
import ../geometry/figure { are_outlines_clear, share_no_ink }
import ./constraint { Constraint }
import ./drawing { Drawing, Limits }
import ./relation { Relation, are_safe_together }
import ./search
import ./shape { Shape }

pub data Separation {
  // The layers on each stencil, with the stencils in the order that they're printed.
  stencils: List<List<Int>>,
  // The stencil that each layer is on.
  stencil_of: List<Int>,
  // Whether the search has ruled out doing with fewer.
  is_fewest: Bool,
}

pub fn separate(drawing: Drawing) -> Separation {
  spec shapes = drawing.shapes

  // Every shape is on exactly one stencil, once, and the stencils have nothing else.
  claim result.stencil_of.size == shapes.size
  claim every number in result.stencil_of { 0 <= number < result.stencils.size }
  claim every number, layers in result.stencils { lists_stencil(layers, result.stencil_of, number) }

  // Shapes on one stencil have a strong strip between them, and the brush can't stray between inks.
  claim every upper in 0..shapes.size {
    every lower in 0..upper {
      if result.stencil_of[lower] == result.stencil_of[upper] {
        are_safe_together(shapes[lower], shapes[upper], drawing.limits)
      }
    }
  }

  // A shape is never printed over one that should lie on top of it.
  claim every upper in 0..shapes.size {
    every lower in 0..upper {
      if shapes[lower].figure.overlaps(shapes[upper].figure) {
        result.stencil_of[lower] < result.stencil_of[upper]
      }
    }
  }

  // That doesn't rest on `overlaps`: two shapes are only out of order if no one could tell.
  claim every upper in 0..shapes.size {
    every lower in 0..upper {
      if result.stencil_of[lower] >= result.stencil_of[upper] {
        share_no_ink(shapes[lower].figure, shapes[upper].figure)
          and are_outlines_clear(shapes[lower].figure, shapes[upper].figure, 0)
      }
    }
  }

  constraints = constraints_of(drawing.shapes, drawing.limits)
  found = search.arrange(constraints, drawing.shapes.map(shape => shape.ink))

  // The search isn't proved, so its answer is checked. A stencil for each shape is always safe.
  if is_safe(constraints, found.stencil_of, found.count) {
    gather(found.stencil_of, found.count, found.is_fewest)
  } else {
    gather(List.filled_by(constraints.size, layer => Int(layer)), constraints.size, false)
  }
}

// `layers` has each layer that's on this stencil, in rising order, and no others.
pub spec fn lists_stencil(layers: [Int], stencil_of: [Int], number: Int) -> Bool {
  (every layer in layers { 0 <= layer < stencil_of.size })
    and (every layer, own in stencil_of { layers.has(layer) == (own == number) })
    and (every i in 1..layers.size { layers[i - 1] < layers[i] })
}

// Row `upper` has the constraint between each lower layer and that one.
pub fn constraints_of(shapes: [Shape], limits: Limits) -> List<List<Constraint>> {
  claim result.size == shapes.size
  claim every upper, row in result {
    row.size == upper and every lower, constraint in row {
      (constraint == :in_order) == shapes[lower].figure.overlaps(shapes[upper].figure)
        and (constraint != :free or are_safe_together(shapes[lower], shapes[upper], limits))
    }
  }

  List.filled_by(shapes.size, upper => {
    List.filled_by(
      upper,
      lower => Relation.between(shapes[lower], shapes[upper], limits).constraint(),
    )
  })
}

pub fn is_safe(constraints: [List<Constraint>], stencil_of: [Int], count: Size) -> Bool {
  proved require every upper, row in constraints { row.size == upper }
  claim result
    == (stencil_of.size == constraints.size and every upper, row in constraints {
      0 <= stencil_of[upper] < count and every lower, constraint in row {
        constraint.allows(stencil_of[lower], stencil_of[upper])
      }
    })

  if stencil_of.size != constraints.size { return false }
  for upper, row in constraints {
    if not (0 <= stencil_of[upper] < count) { return false }
    for lower, constraint in row {
      if not constraint.allows(stencil_of[lower], stencil_of[upper]) { return false }
    }
  }

  true
}

fn gather(take stencil_of: List<Int>, count: Size, is_fewest: Bool) -> Separation {
  stencils = List.filled_by(count, number => layers_on(stencil_of, number))
  Separation { stencils, stencil_of, is_fewest }
}

fn layers_on(stencil_of: [Int], number: Int) -> List<Int> {
  claim lists_stencil(result, stencil_of, number)

  var layers = List<Int>()
  for layer, own in stencil_of {
    if own == number { layers.push(layer) }
  }

  layers
}
