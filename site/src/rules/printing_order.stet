// The steps of the printing. Each stencil has one, and second coats go in extra steps among those.
// As in a separation, shapes are known by their layers, and stencils are counted from 0.
import ../geometry/figure { are_outlines_clear, outlines_are_clear_both_ways, share_no_ink }
import ./drawing { Drawing }
import ./relation { are_safe_together }
import ./separation { Separation, lists_stencil, separate }
import ./shape { Shape }

part proofs/printing_order

// A step's place in the printing, which goes by these fields in order. `latest` is the last stencil
// to have had its first coat once the step is done.
pub data Turn { latest: Int, is_second_coat: Bool, stencil: Int }
pub Turn is Ordered

fn first_turn(stencil: Int) -> Turn { Turn { latest: stencil, is_second_coat: false, stencil } }
fn second_turn(stencil: Int, latest: Int) -> Turn { Turn { latest, is_second_coat: true, stencil } }

// One stencil is laid on the paper, and `layers` are brushed through it, once the openings of those
// in `covered` have been covered.
pub data Step { key turn: Turn, layers: List<Int>, covered: List<Int> = [] }

// proofs/printing_order.stet spells out each of these claims.
pub fn steps_for(drawing: Drawing, separation: Separation) -> List<Step> {
  proved require separate(drawing) returns _ and separation == separate(drawing)
  claim each_shape_gets_its_coats(result, drawing.shapes)
  claim each_coat_goes_through_its_stencil(result, separation)
  claim each_stencil_is_brushed_whole(result, separation)
  claim second_coats_follow_first_coats(result)
  claim are_in_turn(result)
  claim lower_shapes_come_first(result, drawing.shapes)
  claim every step in result { no_ink_strays(step, drawing, separation) } by {
    covering_is_enough(step, drawing, separation)
  }

  claim second_coats_come_late(result, drawing.shapes, separation)

  due = List.filled_by(drawing.shapes.size, layer => {
    second_coat_after(layer, drawing.shapes, separation)
  })

  in_turn(separation, due).map(step => Step {
    ..step,
    covered: to_cover(separation.stencils[step.turn.stencil], step.layers, drawing),
  })
}

// The last stencil that a shape's second coat can wait for, if it gets one. Any later, it would go
// over a shape that lies on top of it.
fn second_coat_after(layer: Int, shapes: [Shape], separation: Separation) -> Int? {
  proved require 0 <= layer < shapes.size and separation.stencil_of.size == shapes.size
  claim (result is not none) == shapes[layer].has_second_coat
  claim if result is some(last) { is_last_chance(layer, last, shapes, separation) }

  if not shapes[layer].has_second_coat { return none }
  var latest: Int = separation.stencils.size - 1
  for upper in layer + 1..shapes.size {
    stencil = separation.stencil_of[upper]
    if stencil <= latest and shapes[layer].figure.overlaps(shapes[upper].figure) {
      latest = stencil - 1
    }
  }

  latest
}

// Each stencil's first coat is followed by the second coats that are due then, stencil by stencil.
// `due` has the stencil that each layer's second coat comes after.
fn in_turn(separation: Separation, due: [Int?]) -> List<Step> {
  proved require can_be_put_in_turn(separation, due)
  claim every layer, last in due { coats_of(layer, result) == 1 + Int(last is not none) }
  claim every step in result { is_due(step, separation.stencil_of, due) }
  claim each_stencil_is_brushed_whole(result, separation)
  claim are_in_turn(result)

  var steps = List<Step>()
  for latest, own in separation.stencils {
    invariant is_done_before(first_turn(latest), steps, separation, due)

    steps.push(Step { turn: first_turn(latest), layers: own })
    proof each_is_listed_once(own)
    for stencil in 0..=latest {
      invariant is_done_before(second_turn(stencil, latest), steps, separation, due)

      layers = separation.stencils[stencil].filter(layer => due[layer] == latest)
      proof each_due_is_listed_once(stencil, latest, separation, due)
      if not layers.is_empty() {
        steps.push(Step { turn: second_turn(stencil, latest), layers })
      }
    }
  }

  steps
}

// Those of a stencil's layers that aren't brushed, but are within the brush margin of one that is.
fn to_cover(own: [Int], brushed: [Int], drawing: Drawing) -> List<Int> {
  claim leaves_none_bare(own, brushed, result, drawing)
  claim if brushed == own { result.is_empty() }

  own.filter(layer => {
    figure = drawing.shapes[layer].figure
    not brushed.has(layer) and brushed.any(other => {
      not figure.is_outline_farther_than(drawing.shapes[other].figure, drawing.limits.brush)
    })
  })
}
