import random
import ../geometry/reshape { grip_at }
import ../helpers { tangle }

const grid = 40

test "ink only comes or goes within the part that the artist is shown" (seed: u64) {
  var rng = random.new(seed)
  before = tangle(seed, 100)
  edges = before.edges()
  grip = grip_at(before.rings, edges[rng.below(edges.size)].at(rng.float()), 10.0)
    else panic("that's on the outline")

  offset = Vector { x: 300.0 * rng.float() }.turned(360.0 * rng.float())
  after = Figure.of(grip.pulled(offset, 1.0 + 200.0 * rng.float())) else before
  whole = Bounds.around_all(before.rings + after.rings)
  for (from, to) in [(before, after), (after, before)] {
    shown = Proposal { shape_id: 1, alteration: :reshaped, before: from, after: to }.changed_part()
    for i in 0..grid * grid {
      point = Point {
        x: whole.left + whole.width() * (i % grid) / (grid - 1),
        y: whole.top + whole.height() * (i / grid) / (grid - 1),
      }

      expect before.covers(point) == after.covers(point) or shown.holds(point)
    }
  }
}
