import ../geometry/point { Point }
import ../helpers { drawing_with, rectangle_mm, tangle }
import ./drawing { Limits, Strip }
import ./ink { red }
import ./weak_spots { narrows_of }

const grid = 30

// The places on a grid where `after` has ink and `before` had none within 0.4 mm.
fn added_ink(before: Figure, after: Figure) -> List<Point> {
  bounds = after.bounds()
  places = List.filled_by(grid * grid, i => Point {
    x: bounds.left + bounds.width() * (i % grid) / (grid - 1),
    y: bounds.top + bounds.height() * (i / grid) / (grid - 1),
  })

  places.filter(
    point => after.covers(point)
      and not before.covers(point)
      and before.distance_to(point.vector()) > 4.0
  )
}

test "a repair mends its own weak spot, and only filling in adds ink" (
  seed: u64,
  strip: Strip,
  is_framed: Bool,
) {
  // A frame round the lines turns them into centers.
  lines = tangle(seed, strip)
  frame = rectangle_mm(40, 40, 2 * strip + 20, 2 * strip + 20)
  figure = if is_framed { Figure.of(lines.rings + [frame]) else lines } else { lines }

  var drawing = drawing_with([("Shape", red, figure)])
  drawing.limits = Limits { strip }
  for finding in findings_in(drawing) {
    for alteration in [Alteration.bridged, :filled, :widened] {
      for Proposal { before, after, .. } in finding.remedies(alteration, drawing) {
        expect before == figure
        if alteration == :filled {
          expect added_ink(after, before).is_empty()
        } else {
          expect added_ink(before, after).is_empty()
        }

        match finding.weakness {
          :loose_center(center) => {
            expect after.centers().size < before.centers().size and not after.centers().has(center)
          }
          :fragile_strip(_) => {
            expect after.centers().size == before.centers().size
            expect narrows_of(after, strip)
              .all(narrow => narrow.gap.middle().distance_to(finding.place()) >= F64(strip))
          }
        }
      }
    }
  }
}
