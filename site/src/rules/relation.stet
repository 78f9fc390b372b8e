import ../geometry/figure { are_outlines_clear, share_no_ink }
import ./constraint { Constraint }
import ./drawing { Limits }
import ./shape { Shape }

// Whether two shapes may share a stencil, and if they mayn't, the first reason why.
pub type Relation = overlapping | thin_strip | within_brush | other_ink | free

// What has to be true of two shapes on one stencil.
pub spec fn are_safe_together(a: Shape, b: Shape, limits: Limits) -> Bool {
  not a.figure.overlaps(b.figure)
    and share_no_ink(a.figure, b.figure)
    and are_outlines_clear(a.figure, b.figure, limits.strip)
    and (a.ink == b.ink or are_outlines_clear(a.figure, b.figure, limits.brush))
    and (a.ink == b.ink or not limits.has_one_ink_each)
}

pub fn Relation.between(a: Shape, b: Shape, limits: Limits) -> Relation {
  claim (result == :overlapping) == a.figure.overlaps(b.figure)
  claim if result == :free { are_safe_together(a, b, limits) }

  if a.figure.overlaps(b.figure) { return :overlapping }
  if not a.figure.is_outline_farther_than(b.figure, limits.strip) { return :thin_strip }
  if a.ink == b.ink { return :free }
  if not a.figure.is_outline_farther_than(b.figure, limits.brush) { return :within_brush }
  if limits.has_one_ink_each { :other_ink } else { :free }
}

pub table Relation.constraint(self) -> Constraint {
  :overlapping                               => :in_order
  :thin_strip or :within_brush or :other_ink => :apart
  :free                                      => :free
}
