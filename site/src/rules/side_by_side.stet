// Which shapes may swap places in the stack, since the print would look the same.
import ../geometry/overlap { Overlap }
import ./drawing { Seam }
import ./shape { Shape }

// This is for shapes that touch or overlap.
pub fn are_side_by_side(a: Shape, b: Shape, seam: Seam) -> Bool {
  a.ink == b.ink
    or (Overlap.of(a.figure, b.figure, seam) is :within_seam(meeting)
      and meeting.is_under_half_of(a.figure, b.figure))
}

pub fn may_swap(a: Shape, b: Shape, seam: Seam) -> Bool {
  not a.keeps_place and not b.keeps_place and are_side_by_side(a, b, seam)
}
