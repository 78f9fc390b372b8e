import math { pi }
import random
import ../helpers { scrawl }
import ./curves { oval }
import ./point { Vector }

// How many times someone who stands at `point` turns round, in watching a pen go round the ring.
fn turns_round(ring: [Point], point: Point) -> Int {
  angle = edges_of(ring).sum(edge => {
    (from, to) = (edge.from.vector() - point.vector(), edge.to.vector() - point.vector())
    from.cross(to).atan2(from.dot(to))
  })

  (angle / (2.0 * pi)).round().to_int_clamped()
}

test "a ring encloses the points that it goes round an odd number of times" (seed: u64) {
  var rng = random.new(seed)
  ring = scrawl(edit rng, 3 + rng.below(6))
  for i in 0..49 {
    point = Point { x: i % 7, y: i / 7 }
    if edges_of(ring).any(edge => edge.touches(Edge { from: point, to: point })) { continue }
    expect encloses(ring, point) == (turns_round(ring, point) % 2 != 0)
  }
}

test "near a box, a shortened ring has the same edges, and encloses the same points" (seed: u64) {
  var rng = random.new(seed)
  for _ in 0..20 {
    ring = scrawl(edit rng, 3 + rng.below(12))
    (box, gap) = (Bounds.around(scrawl(edit rng, 1 + rng.below(2))), rng.below(2))
    short = shortened(ring, box, gap)
    expect edges_of(short).filter(edge => not Bounds.of_edge(edge).is_beyond(box, gap))
      == edges_of(ring).filter(edge => not Bounds.of_edge(edge).is_beyond(box, gap))
    for i in 0..49 {
      point = Point { x: i % 7, y: i / 7 }
      if Bounds.around([point]).is_beyond(box, gap) { continue }
      expect encloses(short, point) == encloses(ring, point)
    }
  }
}

test "a long ring keeps few corners, apart from those near the box" {
  round = oval(Vector {}, Vector { x: 9000.0, y: 9000.0 })
  expect round.size > 100 and shortened(round, Bounds.around([round[70]]), 10).size <= 10
}
