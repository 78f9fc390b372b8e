// Looks for a stack that takes fewer stencils, and prints the same but for its seams.
import ../geometry/overlap { Meeting, Overlap }
import ../geometry/point { Point }
import ./constraint { Constraint }
import ./drawing { Drawing, is_only_restacked, lies_under }
import ./search
import ./separation { constraints_of, is_safe, separate }
import ./shape { Shape }
import ./side_by_side { are_side_by_side, may_swap }

part proofs/offer

// Two shapes of different inks that would change places, by their layers in the old stack.
pub data Swap { lower: Int, upper: Int, meeting: Meeting }

pub type Offer {
  pub readonly before: Drawing,
  pub readonly after: Drawing,
  pub readonly count_before: Size,
  pub readonly count_after: Size,
  // Whether the search has ruled out every stack that might take fewer still.
  pub readonly is_fewest: Bool,
  pub readonly swaps: List<Swap>,
}
  claim is_only_restacked(@before, @after)
  claim swaps_only_what_may(@before, @after)
  // The counts are those that the page gives for each drawing.
  claim @count_before == separate(@before).stencils.size
  claim @count_after == separate(@after).stencils.size
  claim @count_after < @count_before

// `is_fewest` says that there's no saving to find.
pub type Outcome = saving(Offer) | no_saving(is_fewest: Bool)

pub spec fn swaps_only_what_may(before: Drawing, after: Drawing) -> Bool {
  every j, upper in before.shapes {
    every i, lower in before.shapes {
      if i < j and lower.figure.overlaps(upper.figure) {
        may_swap(lower, upper, before.limits.seam) or lies_under(after.shapes, lower, upper)
      }
    }
  }
}

pub fn look_for_saving(drawing: Drawing, count_before: Size) -> Outcome {
  proved require count_before == separate(drawing).stencils.size
  claim if result is :saving(offer) { offer.before == drawing }

  constraints = constraints_of(drawing.shapes, drawing.limits)
  loosened = loosen(constraints, drawing)
  found = search.arrange_at_length(loosened, drawing.shapes.map(shape => shape.ink))

  // The search isn't proved, so its answer is checked.
  if not is_safe(loosened, found.stencil_of, found.count) { return :no_saving(false) }
  if found.count >= count_before { return :no_saving(found.is_fewest) }

  // With the shapes stacked in the order that they'd be printed, the page's own brief search does
  // at least as well at its first try.
  var after = copy drawing
  after.sort_stack(found.stencil_of)
  count_after = separate(after).stencils.size
  if count_after >= count_before { return :no_saving(false) }

  swaps = swaps_in(drawing, constraints, found.stencil_of)
  :saving(Offer {
    before: drawing,
    after,
    count_before,
    count_after,
    is_fewest: found.is_fewest,
    swaps,
  })
}

// Two shapes that may swap still can't share a stencil, but either may be printed first.
fn loosen(constraints: [List<Constraint>], drawing: Drawing) -> List<List<Constraint>> {
  proved require constraints.size == drawing.shapes.size
  proved require every upper, row in constraints { row.size == upper }
  claim result.size == constraints.size
  claim every upper, row in result {
    row.size == upper and every lower, constraint in row {
      if constraints[upper][lower] == :in_order and constraint != :in_order {
        may_swap(drawing.shapes[lower], drawing.shapes[upper], drawing.limits.seam)
      }
    }
  }

  List.filled_by(constraints.size, upper => {
    List.filled_by(upper, lower => {
      constraint = constraints[upper][lower]
      is_loose = constraint == :in_order
        and may_swap(drawing.shapes[lower], drawing.shapes[upper], drawing.limits.seam)
      if is_loose { Constraint.apart } else { constraint }
    })
  })
}

fn swaps_in(drawing: Drawing, constraints: [List<Constraint>], stencil_of: [Int]) -> List<Swap> {
  var swaps = List<Swap>()
  for upper, row in constraints {
    for lower, constraint in row {
      (under, over) = (drawing.shapes[lower], drawing.shapes[upper])
      if constraint != :in_order or under.ink == over.ink { continue }
      if stencil_of[lower] <= stencil_of[upper] { continue }
      :within_seam(meeting) = Overlap.of(under.figure, over.figure, drawing.limits.seam)
        else panic("only shapes that are side by side swap")
      swaps.push(Swap { lower, upper, meeting })
    }
  }

  swaps
}
