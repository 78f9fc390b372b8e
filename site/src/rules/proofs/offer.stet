// Shows what an offer's claims mean for a shape that keeps its place, and for the print.
part of offer

// A shape that keeps its place stays over and under the same shapes, of those that it touches.
pub proof fn keeps_places(offer: Offer) {
  claim every j, upper in offer.before.shapes {
    every i, lower in offer.before.shapes {
      if i < j
          and lower.figure.overlaps(upper.figure)
          and (lower.keeps_place or upper.keeps_place) {
        lies_under(offer.after.shapes, lower, upper)
      }
    }
  }
}

spec fn shows_at(stack: [Shape], layer: Int, point: Point) -> Bool {
  0 <= layer < stack.size
    and stack[layer].figure.covers(point)
    and every above in layer + 1..stack.size { not stack[above].figure.covers(point) }
}

// Wherever another shape comes to show, it's side by side with the one that showed there.
pub proof fn keeps_the_print(offer: Offer, point: Point, was: Int, now: Int) {
  spec before = offer.before.shapes
  spec after = offer.after.shapes

  require shows_at(before, was, point) and shows_at(after, now, point)

  claim after[now] == before[was]
    or are_side_by_side(after[now], before[was], offer.before.limits.seam)
}
