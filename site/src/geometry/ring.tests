import math { pi }
import random
import ../helpers { scrawl }

// How many times someone who stands at `point` turns round, in watching a pen go round the ring.
fn turns_round(ring: [Point], point: Point) -> Int {
  angle = edges_of(ring).sum(edge => {
    (from, to) = (edge.from.vector() - point.vector(), edge.to.vector() - point.vector())
    from.cross(to).atan2(from.dot(to))
  })

  (angle / (2.0 * pi)).round().to_int_clamped()
}

test "a ring encloses the points that it goes round an odd number of times" (seed: u64) {
  var rng = random.new(seed)
  ring = scrawl(edit rng, 3 + rng.below(6))
  for i in 0..49 {
    point = Point { x: i % 7, y: i / 7 }
    if edges_of(ring).any(edge => edge.touches(Edge { from: point, to: point })) { continue }
    expect encloses(ring, point) == (turns_round(ring, point) % 2 != 0)
  }
}
