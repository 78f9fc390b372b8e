import random
import ../helpers { at, block_mm, figure_of, frame, line, rectangle_mm, scrawl, tangle }

test "lines that cross, touch, fold back or go round nothing aren't a figure" {
  expect Figure.of([]) is none
  expect Figure.of([line([(0, 0), (10, 10)])]) is none
  expect Figure.of([line([(0, 0), (5, 5), (10, 10)])]) is none
  expect Figure.of([line([(0, 0), (20, 10), (20, 0), (0, 30)])]) is none
  expect Figure.of([line([(0, 0), (20, 0), (10, 0), (10, 10)])]) is none
  expect Figure.of([rectangle_mm(0, 0, 10, 10), rectangle_mm(10, 10, 10, 10)]) is none
  expect Figure.of([rectangle_mm(0, 0, 10, 10), rectangle_mm(0, 0, 10, 10)]) is none
  expect Figure.of([rectangle_mm(0, 0, 10, 10), rectangle_mm(5, 5, 10, 10)]) is none
}

fn turn(a: Point, b: Point, c: Point) -> Int {
  (b.x - a.x) * (c.y - a.y) - (b.y - a.y) * (c.x - a.x)
}

fn lies_on(point: Point, edge: Edge) -> Bool {
  turn(edge.from, edge.to, point) == 0 and Bounds.around([edge.from, edge.to]).holds(point)
}

fn straddles(a: Edge, b: Edge) -> Bool { turn(a.from, a.to, b.from) * turn(a.from, a.to, b.to) < 0 }

// No edges cross, and each corner is on just the two edges that it joins.
fn is_plainly_sound(rings: [Ring]) -> Bool {
  edges = rings.flat_map(corners => edges_of(corners))
  rings.all(corners => corners.size >= 3)
    and edges.all(a => edges.count(b => lies_on(a.from, b)) == 2)
    and edges.all(a => edges.all(b => not (straddles(a, b) and straddles(b, a))))
}

test "lines make a figure just when trying every pair of edges finds none that meet" (seed: u64) {
  var rng = random.new(seed)
  for _ in 0..20 {
    rings = List.filled_by(
      1 + rng.below(2),
      _ => ring.without_repeats(scrawl(edit rng, 3 + rng.below(3))),
    )
    figure = Figure.of(rings)
    expect (figure is not none) == is_plainly_sound(rings)
    for i, corners in figure?.rings else [] {
      expect corners == rings[i] or corners == rings[i].reversed()
    }
  }
}

test "a ring inside another is a center, whichever way they were drawn" {
  figure = figure_of([rectangle_mm(20, 20, 20, 20), rectangle_mm(0, 0, 60, 60).reversed()])
  expect figure.centers().map(center => Bounds.around(center))
    == [block_mm(20, 20, 20, 20).bounds()]
  expect figure.covers(at(10, 30))
    and not figure.covers(at(30, 30))
    and not figure.covers(at(70, 20))
}

test "a figure overlaps one that it hides, but not one in its center" {
  expect block_mm(0, 0, 60, 60).overlaps(block_mm(25, 25, 10, 10))
  expect block_mm(25, 25, 10, 10).overlaps(block_mm(0, 0, 60, 60))
  expect not frame(0, 0).overlaps(block_mm(25, 25, 10, 10))
  expect frame(0, 0).gap_to(block_mm(23, 25, 10, 10), 100)?.length() == 30.0
}

test "a figure overlaps one that hides any of its pieces" {
  pieces = figure_of([
    rectangle_mm(0, 0, 10, 10), rectangle_mm(30, 10, 10, 10), rectangle_mm(60, 20, 10, 10),
  ])
  for cover in [block_mm(25, 5, 20, 20), block_mm(55, 15, 20, 20)] {
    expect cover.overlaps(pieces) and pieces.overlaps(cover)
  }
}

// One of the diamonds that are drawn round a place, each outside the last. Their corners are level
// with each other, which is the hard case for telling inside from outside.
fn diamond(place: Int, band: Int) -> Ring {
  (x, reach) = (10 + 20 * place, band + 1)
  line([(x - reach, 10), (x, 10 - reach), (x + reach, 10), (x, 10 + reach)])
}

const bands = 3

test "two figures of nested pieces overlap just when some band is inked by both" {
  // Each diamond round two places goes to neither figure, or the first, or the second.
  for choice in 0..3.pow(2 * bands) {
    var rings = [List<Ring>(), List<Ring>()], is_band_shared = false
    for place in 0..2 {
      var is_inked = [false, false]
      for band in reverse 0..bands {
        owner = choice / 3.pow(place * bands + band) % 3
        if owner == 2 { continue }
        rings[owner].push(diamond(place, band))
        is_inked[owner] = not is_inked[owner]
        is_band_shared = is_band_shared or is_inked == [true, true]
      }
    }

    if rings.any(own => own.is_empty()) { continue }
    expect figure_of(rings[0]).overlaps(figure_of(rings[1])) == is_band_shared
  }
}

test "each bare band that has ink all round it is a center" {
  for count in 1..=6 {
    figure = figure_of(List.filled_by(count, band => diamond(0, band)))
    bare = List.filled_by(count / 2, i => Bounds.around(diamond(0, count % 2 + 2 * i)))
    expect figure.centers().map(center => Bounds.around(center)) == bare
  }
}

test "a center can only be traced within the ink" {
  expect block_mm(0, 0, 60, 60).with_center(block_mm(20, 20, 20, 20)) == frame(0, 0)
  for (x, y, size) in [(25, 25, 5), (70, 10, 5), (10, 10, 40), (55, 10, 10)] {
    expect frame(0, 0).with_center(block_mm(x, y, size, size)) is none
  }

  expect block_mm(0, 0, 60, 60)
      .with_center(figure_of([rectangle_mm(5, 5, 9, 9), rectangle_mm(70, 5, 9, 9)]))
    is none
}

type Place = Int where 0 <= it <= 9
type Side = Int where 1 <= it <= 6

test "rectangles overlap and keep their distance as arithmetic says" (
  places: [Place; 4],
  sides: [Side; 4],
) {
  a = block_mm(places[0], places[1], sides[0], sides[1])
  b = block_mm(places[2], places[3], sides[2], sides[3])
  across = max(0, max(places[2] - places[0] - sides[0], places[0] - places[2] - sides[2]))
  down = max(0, max(places[3] - places[1] - sides[1], places[1] - places[3] - sides[3]))
  expect a.overlaps(b) == (across == 0 and down == 0)
  if a.overlaps(b) { return }

  expect a.is_outline_farther_than(b, 50) == (across * across + down * down > 25)
  expect (a.gap_to(b, 200)?.length() else 0.0).is_near(F64(across).hypot(F64(down)) * 10.0, 0.001)
}

test "the gap that's measured is the first of the narrowest between any two edges" (seed: u64) {
  var rng = random.new(seed)
  a = tangle(seed, 30)
  b = tangle(seed +% 1, 30).slid(rng.below(600), rng.below(600))
  if a.overlaps(b) { return }
  narrowest = a.edges()
      .flat_map(one => b.edges().map(other => gap_between(one, other)))
      .min_by(gap => gap.length())
    else panic("figures have edges")

  reach = rng.below(600)
  expect a.gap_to(b, reach) == if a.is_outline_farther_than(b, reach) { none } else { narrowest }
}

test "a saved figure that crosses itself isn't read" {
  expect json.try_decode<Figure>(json.encode(frame(0, 0))) == frame(0, 0)
  crossed = json.encode(line([(0, 0), (20, 10), (20, 0), (0, 30)]))
  expect json.try_decode<Figure>("\{\"rings\":[{crossed}]}") is none
}
