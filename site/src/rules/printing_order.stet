// The steps of the printing. Each stencil has one, and second coats go in extra steps among those.
// As in a separation, shapes are known by their layers, and stencils are counted from 0.
import ./separation { Separation }
import ./shape { Shape }

// A step's place in the printing, which goes by these fields in order. `latest` is the last stencil
// to have had its first coat once the step is done.
pub data Turn { latest: Int, is_second_coat: Bool, stencil: Int }
pub Turn is Ordered

// One stencil is laid on the paper, and these layers are brushed through it.
pub data Step { key turn: Turn, layers: List<Int> }

pub fn steps_for(shapes: [Shape], separation: Separation) -> List<Step> {
  due = List.filled_by(shapes.size, layer => second_coat_after(layer, shapes, separation))
  var steps = List<Step>()
  for latest, own in separation.stencils {
    steps.push(Step { turn: Turn { latest, is_second_coat: false, stencil: latest }, layers: own })
    for stencil in 0..=latest {
      layers = separation.stencils[stencil].filter(layer => due[layer] == latest)
      if layers.is_empty() { continue }
      steps.push(Step { turn: Turn { latest, is_second_coat: true, stencil }, layers })
    }
  }

  steps
}

// The last stencil that a shape's second coat can wait for, if it gets one. Any later, it would go
// over a shape that lies on top of it.
fn second_coat_after(layer: Int, shapes: [Shape], separation: Separation) -> Int? {
  if not shapes[layer].has_second_coat { return none }
  var latest: Int = separation.stencils.size - 1
  for upper in layer + 1..shapes.size {
    stencil = separation.stencil_of[upper]
    if stencil <= latest and shapes[layer].figure.overlaps(shapes[upper].figure) {
      latest = stencil - 1
    }
  }

  latest
}
