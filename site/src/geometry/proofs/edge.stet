// Shows that two edges whose shadows are far apart are far apart themselves.
part of edge

pub proof fn edges_side_by_side_are_clear(a: Edge, b: Edge, gap: Length) {
  spec across = min(b.from.x, b.to.x) - max(a.from.x, a.to.x)
  spec back = min(a.from.x, a.to.x) - max(b.from.x, b.to.x)
  spec down = min(b.from.y, b.to.y) - max(a.from.y, a.to.y)
  spec up = min(a.from.y, a.to.y) - max(b.from.y, b.to.y)
  spec lead = max(max(across, back), max(down, up))

  require lead > gap

  claim are_edges_clear(a, b, gap)

  spec axis = if lead == across or lead == back { Axis { x: 1, y: 0 } } else { Axis { x: 0, y: 1 } }
  clear_shadows_mean_clear_edges(axis, a, b, lead, gap)
}

proof fn clear_shadows_mean_clear_edges(axis: Axis, a: Edge, b: Edge, lead: Int, gap: Int) {
  require gap >= 0 and lead > 0 and (lead == axis.lead(a, b) or lead == axis.lead(b, a))
  require lead * lead > gap * gap * (axis.x * axis.x + axis.y * axis.y)
  claim are_edges_clear(a, b, gap)

  prove every whole: Int, i: Int, j: Int {
    if whole > 0 and 0 <= i <= whole and 0 <= j <= whole {
      are_points_clear(a, b, i, j, whole, gap)
    }
  } by {
    spec across = between(b.from.x, b.to.x, j, whole) - between(a.from.x, a.to.x, i, whole)
    spec down = between(b.from.y, b.to.y, j, whole) - between(a.from.y, a.to.y, i, whole)
    shadow_lies_between_ends(axis, a, i, whole)
    shadow_lies_between_ends(axis, b, j, whole)
    no_shorter_than_shadow(axis.x, axis.y, across, down, lead, whole, gap)
  }
}

proof fn shadow_lies_between_ends(axis: Axis, edge: Edge, part: Int, whole: Int) {
  require 0 <= part <= whole

  spec first = axis.shadow(edge.from)
  spec last = axis.shadow(edge.to)
  spec x = between(edge.from.x, edge.to.x, part, whole)
  spec y = between(edge.from.y, edge.to.y, part, whole)
  claim whole * min(first, last) <= axis.x * x + axis.y * y <= whole * max(first, last)
}

// This is the Cauchy-Schwarz inequality, for the axis (x, y) and the step (across, down).
proof fn no_shorter_than_shadow(
  x: Int,
  y: Int,
  across: Int,
  down: Int,
  lead: Int,
  whole: Int,
  gap: Int,
) {
  spec shadow = x * across + y * down

  require whole > 0 and lead > 0 and (shadow >= whole * lead or -shadow >= whole * lead)
  require lead * lead > gap * gap * (x * x + y * y)

  claim across * across + down * down > (gap * whole) * (gap * whole)

  spec sideways = x * down - y * across

  // The step splits into a part along the axis and a part that's square to it.
  prove (x * x + y * y) * (across * across + down * down) == shadow * shadow + sideways * sideways
  squares_keep_order(whole * lead, shadow)
  squares_keep_order(0, sideways)
  axis_cancels(x * x + y * y, across * across + down * down, lead, whole, gap)
}

proof fn squares_keep_order(small: Int, large: Int) {
  require small >= 0 and (large >= small or -large >= small)
  claim large * large >= small * small
}

proof fn axis_cancels(axis_squared: Int, step_squared: Int, lead: Int, whole: Int, gap: Int) {
  require axis_squared >= 0 and whole > 0 and lead * lead > gap * gap * axis_squared
  require axis_squared * step_squared >= (whole * lead) * (whole * lead)
  claim step_squared > (gap * whole) * (gap * whole)

  prove (whole * lead) * (whole * lead) > axis_squared * ((gap * whole) * (gap * whole))
}
