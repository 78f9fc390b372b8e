// What the stencils of two shapes have to keep to. If they're `apart`, they need different
// stencils, but either may be printed first. If they're `in_order`, the lower shape's comes first.
pub type Constraint = free | apart | in_order

// Whether the lower of two shapes may be on the first of these stencils, and the upper on the
// second. Stencils are numbered in the order that they're printed.
pub table Constraint.allows(self, lower: Int, upper: Int) -> Bool {
  :free     | _ | _ => true
  :apart    | _ | _ => lower != upper
  :in_order | _ | _ => lower < upper
}
