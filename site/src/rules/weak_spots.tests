import ../geometry/point { Point }
import ../helpers { block_mm, figure_of, frame, line, rectangle_mm, slotted, tangle }

fn widths(figure: Figure, strip: Strip = 30) -> List<Text> {
  fragile_strips(figure, strip).map(narrows => (narrowest(narrows).length() / 10.0).to_fixed(1))
}

test "a thin opening leaves the sheet strong" {
  expect weaknesses(block_mm(10, 10, 100, 1), 30).is_empty()
  expect weaknesses(figure_of([line([(0, 0), (100, 1), (0, 2)])]), 30).is_empty()
}

test "each center is loose" {
  expect weaknesses(frame(0, 0), 30) is [:loose_center(_)]
  face = figure_of([
    rectangle_mm(0, 0, 60, 30), rectangle_mm(10, 10, 10, 10), rectangle_mm(21, 10, 10, 10),
  ])
  expect weaknesses(face, 30) is [:loose_center(_), :loose_center(_)]
}

test "a tongue is fragile unless it's wider than the limit, or only a nick" {
  expect widths(slotted(2, 40)) == ["2.0"]
  expect widths(slotted(3, 40)) == ["3.0"]
  expect widths(slotted(3, 40), strip: 29).is_empty()
  expect widths(slotted(2, 3)).is_empty()
  expect widths(slotted(2, 4)) == ["2.0"]
  expect widths(slotted(2, 6)) == ["2.0"]
}

test "a tongue of 1 by 15 mm is fragile however high the limit is set" (strip: Strip) {
  expect widths(slotted(1, 15), strip: strip) == ["1.0"]
}

test "a small center that hangs by a hair is found" {
  // The center is 2.4 mm square, and its neck is 0.2 mm wide and 0.5 mm long.
  center = [(111, 0), (111, 5), (100, 5), (100, 29), (124, 29), (124, 5), (113, 5), (113, 0)]
  corners = center.list() + [(200, 0), (200, 200), (0, 200), (0, 0)]
  expect widths(figure_of([corners.map(((x, y)) => Point { x, y })])) == ["0.2"]
}

test "a sharp wedge of sheet is fragile, and a blunt one isn't" {
  for (half, count) in [(3, 1), (20, 0)] {
    corners = [(0, 0), (30 - half, 0), (30, 40), (30 + half, 0), (60, 0), (60, 60), (0, 60)]
    expect fragile_strips(figure_of([line(corners)]), 30).size == count
  }
}

test "a center that hangs by a narrow neck is found" {
  inside = [(0, 0), (29, 10), (10, 20), (10, 50), (50, 50), (50, 20), (30, 10), (60, 0)]
  expect widths(figure_of([line(inside + [(60, 60), (0, 60)])])) == ["1.0"]
}

test "a point that nearly meets a straight edge is found, whichever was traced first" {
  (bar, arrow) = (rectangle_mm(0, 0, 20, 50), line([(23, 24), (60, 14), (60, 34)]))
  expect widths(figure_of([bar, arrow])) == ["3.0"] and widths(figure_of([arrow, bar])) == ["3.0"]
}

test "a narrow waist in an opening isn't a strip of sheet" {
  // The tips of two blunt notches are 2.2 mm apart, and each points past the other.
  corners = [(0, 0), (20, 0), (30, 30), (40, 0), (70, 0), (70, 60), (42, 60), (32, 31)]
  expect widths(figure_of([line(corners + [(22, 60), (0, 60)])])).is_empty()
}

test "a measurement doesn't go through the opening, to the tip of a notch" {
  corners = [(218, 220), (268, 231), (210, 129), (324, 236), (277, 24), (459, 434)]
  expect widths(figure_of([corners.map(((x, y)) => Point { x, y })]), strip: 74).is_empty()
}

test "a spur of the opening doesn't hide how narrow the strip round it is" {
  // A ruler that's slanted past the spur's tip measures 5.3 mm.
  corners = [(845, 784), (657, 733), (720, 781), (632, 763), (848, 863), (584, 784), (622, 596)]
  narrows = narrows_of(figure_of([corners.map(((x, y)) => Point { x, y })]), 65)
  expect narrowest(narrows).length() <= 53.0
}

test "strips in different places are told apart" {
  pieces = figure_of([
    rectangle_mm(0, 0, 20, 50), rectangle_mm(22, 0, 20, 50), rectangle_mm(43, 0, 20, 50),
  ])
  expect widths(pieces).sorted() == ["1.0", "2.0"]
}

test "raising the limit never hides a place that was fragile" (
  seed: u64,
  one: Strip,
  other: Strip,
) {
  (low, high) = (min(one, other), max(one, other))
  figure = tangle(seed, low)
  still_found = Set.of(narrows_of(figure, high).map(narrow => narrow.gap.middle().nearest_point()))
  for narrow in narrows_of(figure, low) {
    expect still_found.has(narrow.gap.middle().nearest_point())
  }
}

// The rest compares what's found with a plain measure, which puts a pin in the outline at every
// short step, and tries a ruler between each two pins.
data Pin { place: Vector, ring: Int, along: F64, ring_length: F64 }

fn pins_on(figure: Figure, step: F64) -> List<Pin> {
  var pins = List<Pin>()
  for number, corners in figure.rings {
    var own = List<Pin>(), along = 0.0
    for i, corner in corners {
      (from, to) = (corner.vector(), corners[(i + 1) % corners.size].vector())
      count = (from.distance_to(to) / step).ceil().to_int_clamped()
      for part in 0..count {
        own.push(Pin {
          place: from + (to - from) * (F64(part) / F64(count)),
          ring: number,
          along,
          ring_length: 0.0,
        })

        along += from.distance_to(to) / F64(count)
      }
    }

    pins.append(own.map(pin => Pin { ..pin, ring_length: along }))
  }

  pins
}

fn rim_between(a: Pin, b: Pin) -> F64 {
  if a.ring != b.ring { return 1e9 }
  one_way = (a.along - b.along).abs()
  min(one_way, a.ring_length - one_way)
}

fn is_in_opening(figure: Figure, place: Vector) -> Bool {
  var is_inside = false
  for corners in figure.rings {
    for i, corner in corners {
      (a, b) = (corner.vector(), corners[(i + 1) % corners.size].vector())
      if (a.x > place.x) != (b.x > place.x)
          and a.y + (b.y - a.y) * (place.x - a.x) / (b.x - a.x) > place.y {
        is_inside = not is_inside
      }
    }
  }

  is_inside
}

// Whether each piece of a ruler lies on the sheet. Wherever it passes from sheet to opening, it
// meets the line of some edge, so it's cut into pieces at all of those.
fn sheet_under(figure: Figure, gap: Segment) -> List<Bool> {
  course = gap.to - gap.from
  var cuts: List<F64> = [0.0, 1.0]
  for edge in figure.edges() {
    along = edge.to.vector() - edge.from.vector()
    cut = (edge.from.vector() - gap.from).cross(along) / course.cross(along)
    if 0.000001 < cut < 0.999999 { cuts.push(cut) }
  }

  cuts.sort()
  List.filled_by(cuts.size - 1, i => {
    place = gap.from + course * ((cuts[i] + cuts[i + 1]) / 2.0)
    not is_in_opening(figure, place) or figure.distance_to(place) < 0.00001
  })
}

// A strip is measured straight across, and only at steps along it. A slanted ruler can reach a
// little farther round, so near the rule's four times the width, the two may differ.
const surely_fragile_rim = 5.25

// A strip that's under 1 mm wide has to be as long as if it were 1 mm.
fn counted_width(gap: Segment) -> F64 { max(gap.length(), 10.0) }

test "each strip that a ruler finds is reported, and as no wider than it is" (
  seed: u64,
  strip: Strip,
) {
  figure = tangle(seed, strip)
  gaps = fragile_strips(figure, strip).flatten().map(narrow => narrow.gap)
  pins = pins_on(figure, F64(strip) / 6.0)
  for i, a in pins {
    for b in pins[..i] {
      ruler = Segment { from: a.place, to: b.place }
      if ruler.length() > F64(strip) { continue }
      if rim_between(a, b) <= surely_fragile_rim * counted_width(ruler) { continue }

      is_reported = gaps.any(
        gap => gap.middle().distance_to(ruler.middle()) <= F64(strip)
          and gap.length() <= ruler.length() + 0.001
      )
      expect is_reported or sheet_under(figure, ruler).has(false)
    }
  }
}

test "each strip that's reported is a narrow, long piece of sheet" (seed: u64, strip: Strip) {
  figure = tangle(seed, strip)
  pins = pins_on(figure, F64(strip))
  for Narrow { gap, from, to } in fragile_strips(figure, strip).flatten() {
    expect gap.length() <= F64(strip) + 0.001 and not sheet_under(figure, gap).has(false)
    ends = [(gap.from, from), (gap.to, to)].map(((end, place)) => {
      pin = pins.last_where(pin => pin.ring == place.ring and pin.along <= place.along + 0.0001)
        else panic("a ring starts with a pin")
      expect figure.distance_to(end) < 0.001
      expect pin.place.distance_to(end).is_near(place.along - pin.along, 0.001)
      Pin { ..pin, along: place.along }
    })

    expect rim_between(ends[0], ends[1]) > 4.0 * counted_width(gap) - 0.001
  }
}
