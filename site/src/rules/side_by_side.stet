// Which shapes may swap places in the stack, since the print would look the same.
import ../geometry/overlap { share_only_seam, share_under_half }
import ./drawing { Seam }
import ./shape { Shape }

// This is for shapes that touch or overlap.
pub fn are_side_by_side(a: Shape, b: Shape, seam: Seam) -> Bool {
  a.ink == b.ink
    or (share_only_seam(a.figure, b.figure, seam) and share_under_half(a.figure, b.figure))
}

pub fn may_swap(a: Shape, b: Shape, seam: Seam) -> Bool {
  not a.keeps_place and not b.keeps_place and are_side_by_side(a, b, seam)
}
