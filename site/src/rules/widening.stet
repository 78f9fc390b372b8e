// Works out how to strengthen a fragile strip, by easing the outline back on both sides of it.
import math { pi }
import ../geometry/figure { Figure }
import ../geometry/point { Vector }
import ../geometry/ring { Ring, edge_at, perimeter }
import ./drawing { Strip }
import ./weak_spots { Narrow, narrows_of, way_round }

// The strip ends up this much wider than the limit, so rounding to the grid can't undo the work.
const spare_width = 4.0
const most_rounds = 6

// How far to move the outline into the opening, at a place that's this far round its ring.
data Push { along: F64, depth: F64 }

// Returns none if the strip can't be widened, as when the opening beside it is too thin.
pub fn widened(figure: Figure, fragile: [Narrow], strip: Strip) -> Figure? {
  var eased = figure
  var narrows = fragile.list()
  for _ in 0..most_rounds {
    rings = List.filled_by(eased.rings.size, i => {
      pushed(eased.rings[i], pushes_on(i, narrows, strip), strip)
    })

    eased = try Figure.of(rings)
    narrows = narrows_of(eased, strip).filter(narrow => is_beside(narrow, fragile, strip))
    if narrows.is_empty() {
      return if stays_within(eased, figure) { eased } else { none }
    }
  }

  none
}

fn is_beside(narrow: Narrow, others: [Narrow], strip: Strip) -> Bool {
  others.any(other => other.gap.middle().distance_to(narrow.gap.middle()) < F64(strip))
}

// An opening that's pushed right through itself comes out inside out, with ink where none was.
fn stays_within(eased: Figure, figure: Figure) -> Bool {
  eased.rings.flatten()
    .all(point => figure.covers(point) or figure.distance_to(point.vector()) < spare_width)
}

fn pushes_on(ring_number: Int, narrows: [Narrow], strip: Strip) -> List<Push> {
  var pushes = List<Push>()
  for narrow in narrows {
    depth = (F64(strip) + spare_width - narrow.gap.length()) / 2.0
    for end in [narrow.from, narrow.to] {
      if end.ring == ring_number { pushes.push(Push { along: end.along, depth }) }
    }
  }

  pushes
}

// Adds points to the edges that have to bend, and leaves the rest of the ring just as it is.
fn pushed(line: Ring, pushes: [Push], strip: Strip) -> Ring {
  ring_length = perimeter(line)
  var result: Ring = [], start = 0.0
  for i in 0..line.size {
    edge = edge_at(line, i)
    steps = (edge.length() / F64(strip)).ceil().to_int_clamped(1)
    depths = List.filled_by(steps + 1, step => {
      depth_at(start + edge.length() * F64(step) / F64(steps), pushes, ring_length, strip)
    })

    result.push((edge.from.vector() + corner_inward(line, i) * depths[0]).nearest_point())
    for step in 1..steps {
      if depths[step - 1..=step + 1].all(depth => depth == 0.0) { continue }
      result.push((edge.at(F64(step) / F64(steps)) + edge.inward() * depths[step]).nearest_point())
    }

    start += edge.length()
  }

  result
}

// Each push fades out smoothly along the outline, so that it leaves no step.
fn depth_at(along: F64, pushes: [Push], ring_length: F64, strip: Strip) -> F64 {
  reach = F64(strip) * 3.0
  var deepest = 0.0
  for push in pushes {
    away = way_round(along, push.along, ring_length)
    if away < reach {
      deepest = max(deepest, push.depth * (1.0 + (pi * away / reach).cos()) / 2.0)
    }
  }

  deepest
}

// The step that moves both of a corner's edges inward by 1, or less if the corner is sharp.
fn corner_inward(line: Ring, i: Int) -> Vector {
  (before, after) =
    (edge_at(line, (i + line.size - 1) % line.size).inward(), edge_at(line, i).inward())
  (before + after) / max(1.0 + before.dot(after), 0.5)
}
