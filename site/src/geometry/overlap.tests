import random
import ../helpers { block_mm, figure_of, frame, line, rectangle_mm, scrawl }
import ./edge { Edge }
import ./point { Point, Vector }
import ./ring { edges_of }

fn polygon_tenths(corners: [(Int, Int)]) -> Figure {
  figure_of([corners.map(((x, y)) => Point { x, y })])
}

// The least seam that holds all that two figures share.
fn seam_needed(a: Figure, b: Figure) -> Int {
  var seam = 0
  while Overlap.of(a, b, seam) is :too_deep { seam += 1 }
  expect Overlap.of(b, a, seam) is :within_seam(_)
  seam
}

// The narrowest seam leaves the most edges out of account.
fn meeting_of(a: Figure, b: Figure) -> Meeting {
  :within_seam(meeting) = Overlap.of(a, b, seam_needed(a, b)) else panic("that seam is enough")
  meeting
}

fn shared_area(a: Figure, b: Figure) -> F64 { meeting_of(a, b).area() }
fn share_under_half(a: Figure, b: Figure) -> Bool { meeting_of(a, b).is_under_half_of(a, b) }

test "exactly the seam counts as within it, even on a slant" {
  for overlap in [0, 1, 10, 11, 50] {
    expect seam_needed(block_mm(0, 0, 20, 90), block_mm(20, 0, 20, 90).slid(-overlap, 0)) == overlap
  }

  // A step of (4, 3) is half a millimeter, and square to the edge that these two share.
  slab = polygon_tenths([(9000, 1000), (9400, 1300), (3400, 9300), (3000, 9000)])
  for steps in 0..=10 {
    expect seam_needed(slab, slab.slid(400 - 4 * steps, 300 - 3 * steps)) == 5 * steps
  }
}

test "a line is within the seam of its own outline, but has to be within the other's too" {
  expect seam_needed(block_mm(0, 0, 50, 50), block_mm(47, 20, 30, 1)) == 30
  expect seam_needed(block_mm(0, 20, 50, 2), block_mm(20, 0, 2, 50)) == 10
  expect seam_needed(frame(0, 0), block_mm(19, 19, 22, 22)) == 15
}

test "a piece that's wholly inside the other figure counts, however far from its outline" {
  pieces = figure_of([rectangle_mm(100, 0, 50, 50), rectangle_mm(40, 40, 1, 1)])
  expect seam_needed(block_mm(0, 0, 100, 100), pieces) == 410
}

test "a sliver counts, though no point of the grid is in it" {
  expect seam_needed(block_mm(10, 0, 50, 50), polygon_tenths([(0, 100), (700, 100), (700, 101)]))
    == 101
}

test "the middle of an overlap counts, though all of its edge is within the seam" {
  both = rectangle_mm(0, 0, 4, 4)
  expect seam_needed(
    figure_of([both, rectangle_mm(10, 0, 50, 50)]),
    figure_of([both, rectangle_mm(0, 60, 50, 50)]),
  ) == 20

  // The middle of this cross is 14.1 tenths from four corners, and farther from all else.
  cross = figure_of([
    line([
      (9, 0), (11, 0), (11, 9), (20, 9), (20, 11), (11, 11), (11, 20), (9, 20), (9, 11), (0, 11),
      (0, 9), (9, 9),
    ]),
  ])
  expect seam_needed(cross, cross) == 15
}

test "exactly half isn't under half, and a center isn't part of a figure" {
  sea = block_mm(0, 0, 50, 50)
  expect not share_under_half(sea, block_mm(40, 0, 20, 20))
  expect share_under_half(sea, block_mm(40, 0, 20, 20).slid(1, 0))
  expect not share_under_half(frame(0, 0), block_mm(30, 0, 90, 90))
  expect shared_area(frame(0, 0), block_mm(30, 0, 90, 90)) == 160_000.0

  diamond = polygon_tenths([(11_000, 10_993), (11_701, 11_400), (11_000, 11_807), (10_299, 11_400)])
  expect not share_under_half(diamond, polygon_tenths([
    (9000, 10_200), (12_000, 12_000), (9000, 12_000),
  ]))
}

// The rest tries places all over two small figures, and along their outlines, with a plain ruler.
fn any_figure(edit rng: random.Rng) -> Figure {
  loop {
    (scale, across, down) = (1 + rng.below(3), rng.below(4), rng.below(4))
    lines = List.filled_by(1 + rng.below(2), _ => scrawl(edit rng, 3 + rng.below(5)))
    rings = lines.map(each => each.map(point => Point {
      x: point.x * scale + across,
      y: point.y * scale + down,
    }))

    if Figure.of(rings) is some(figure) { return figure }
  }
}

const fineness = 8

fn enlarged(figure: Figure) -> Figure {
  figure_of(figure.rings.map(each => each.map(point => Point {
    x: point.x * fineness,
    y: point.y * fineness,
  })))
}

// The points of the grid that both cover, outlines and all.
fn shared_places(a: Figure, b: Figure) -> List<Vector> {
  (around, edges_a, edges_b) = (a.bounds(), a.edges(), b.edges())
  var places = List<Vector>()
  for x in around.left..=around.right {
    for y in around.top..=around.bottom {
      point = Point { x, y }
      dot = Edge { from: point, to: point }
      if (a.covers(point) or edges_a.any(each => each.touches(dot)))
          and (b.covers(point) or edges_b.any(each => each.touches(dot))) {
        places.push(point.vector())
      }
    }
  }

  places
}

test "the seam that's needed is as deep as a ruler finds the overlap to be" (seed: u64) {
  var rng = random.new(seed)
  a = any_figure(edit rng)
  b = if rng.chance(0.2) { a } else { any_figure(edit rng) }
  (large_a, large_b) = (enlarged(a), enlarged(b))
  ends = meeting_of(large_a, large_b).parts
    .flat_map(part => List.filled_by(65, i => part.from + part.course() * (F64(i) / 64.0)))
  places = shared_places(large_a, large_b) + ends
  deepest =
    places.map(place => max(large_a.distance_to(place), large_b.distance_to(place))).max() else 0.0

  // The deepest place may be between those that were tried, but not by more than their spacing.
  needed = F64(seam_needed(large_a, large_b))
  expect deepest - 0.000001 <= needed < deepest + 2.5
}

// The figure at 50 times its size, with each edge in equal pieces.
fn in_pieces(figure: Figure, pieces: Int) -> Figure {
  figure_of(figure.rings.map(each => edges_of(each).flat_map(edge => {
    List.filled_by(pieces, i => (edge.at(F64(i) / F64(pieces)) * 50.0).nearest_point())
  })))
}

test "an outline that's measured in several stretches gets the answers that it would in one" (
  seed: u64,
) {
  var rng = random.new(seed)
  a = any_figure(edit rng)
  b = if rng.chance(0.2) { a } else { any_figure(edit rng) }
  (plain_a, plain_b) = (in_pieces(a, 1), in_pieces(b, 1))
  (long_a, long_b) = (in_pieces(a, 50), in_pieces(b, 50))
  expect long_a.rings[0].size > stretch_size
  needed = seam_needed(plain_a, plain_b)
  expect needed == 0 or Overlap.of(long_a, long_b, needed - 1) is :too_deep
  :within_seam(meeting) = Overlap.of(long_a, long_b, needed) else panic("that seam is enough")
  expect meeting.area().is_near(shared_area(plain_a, plain_b), 0.001)
}

// Adds up upright slices, each of which is measured down its middle.
fn sliced_area(a: Figure, b: Figure) -> F64 {
  var area = 0.0
  for slice in 0..24 * 200 {
    x = (F64(slice) + 0.5) / 200.0
    for one in cuts(a, x).chunks(2) {
      for other in cuts(b, x).chunks(2) {
        area += max(0.0, min(one[1], other[1]) - max(one[0], other[0])) / 200.0
      }
    }
  }

  area
}

fn cuts(figure: Figure, x: F64) -> List<F64> {
  figure.edges()
    .filter(each => (F64(each.from.x) < x) != (F64(each.to.x) < x))
    .map(each => each.at((x - F64(each.from.x)) / F64(each.to.x - each.from.x)).y)
    .sorted()
}

test "the shared area is what its slices add up to" (seed: u64) {
  var rng = random.new(seed)
  (a, b) = (any_figure(edit rng), any_figure(edit rng))
  expect (shared_area(a, b) - sliced_area(a, b)).abs() < 0.001
  expect shared_area(a, a) == a.area()
}

fn is_on(figure: Figure, place: Vector) -> Bool {
  figure.distance_to(place) < 0.000001
    or cuts(figure, place.x + 0.0000001).count(y => y < place.y) % 2 == 1
}

fn lies_along(part: Segment, place: Vector) -> Bool {
  part.from.distance_to(place) + place.distance_to(part.to) < part.length() + 0.000000001
}

test "figures meet just where one's outline is on the other, if only at a point" (seed: u64) {
  var rng = random.new(seed)
  for _ in 0..10 {
    (a, b) = (any_figure(edit rng), any_figure(edit rng))
    meeting = meeting_of(a, b).parts
    expect meeting.is_empty() != a.overlaps(b)
    for each in a.edges() + b.edges() {
      for step in 0..12 {
        place = each.at(F64(step) / 12.0)
        expect meeting.any(part => lies_along(part, place)) == (is_on(a, place) and is_on(b, place))
      }
    }
  }
}
