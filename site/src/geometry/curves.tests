import random
import ../helpers { at, line, rectangle_mm }
import ./bounds { Bounds }
import ./figure { Figure }
import ./point { Point }
import ./ring { encloses }

test "corners are joined by straight lines" {
  knots = rectangle_mm(10, 10, 30, 20).map(point => Knot { place: point.vector(), is_corner: true })
  expect curve_through(knots) == rectangle_mm(10, 10, 30, 20)
}

test "a curve through a square's corners is nearly its circle" {
  curve = curve_through(rectangle_mm(20, 20, 60, 60).map(point => Knot { place: point.vector() }))
  expect curve.all(point => point.vector().distance_to(at(50, 50).vector()).is_near(424.0, 15.0))
}

test "an oval fills its box, whichever corner it starts from" {
  drawn = oval(at(90, 50).vector(), at(10, 10).vector())
  expect Bounds.around(drawn) == Bounds.around(rectangle_mm(10, 10, 80, 40))
  expect (F64(twice_area(drawn).abs()) / 200.0).is_near(pi * 40.0 * 20.0, 15.0)
}

test "a stroke that overshoots its start loses just its tails" {
  stroke = line([(0, 10), (12, 10), (50, 10), (50, 50), (10, 50), (10, 12), (10, 0)])
  expect untangled(stroke) == line([(12, 10), (50, 10), (50, 50), (10, 50), (10, 12), (10, 10)])
}

type Small = Int where 0 <= it <= 20

test "each loop of any scribble is a figure, or goes round nothing" (scribble: [(Small, Small)]) {
  for drawn in loops_of(scribble.map(((x, y)) => Point { x, y })) {
    expect Figure.of([drawn]) is not none or twice_area(drawn) == 0
  }
}

// A row of diamonds that meet tip to tip, drawn as one line that crosses itself between each two.
// Each has an area of twice its reach squared.
fn diamonds(reaches: [Int]) -> Ring {
  var out: Ring = [Point { x: 0, y: 1000 }], back: Ring = [], x = 0
  for i, reach in reaches {
    rise = if i % 2 == 0 { reach } else { -reach }
    out.push(Point { x: x + reach, y: 1000 + rise })
    back.push(Point { x: x + reach, y: 1000 - rise })
    x += 2 * reach
  }

  out + [Point { x, y: 1000 }] + back.reversed()
}

test "the loops that are dropped may come to just a twentieth of the one that's kept" {
  expect untangled(diamonds([200, 1000, 100])) is not none
  expect untangled(diamonds([200, 1000, 101])) is none
}

test "a row of loops gives its largest or is refused, wherever the line starts" (seed: u64) {
  var rng = random.new(seed)
  var reaches =
    List.filled_by(rng.below(6), _ => 1 + rng.below(if rng.chance(0.9) { 180 } else { 800 }))
  others = reaches.sum(reach => reach * reach)
  reaches.insert(rng.below(reaches.size + 1), 800)
  row = if rng.chance(0.5) { diamonds(reaches) } else { diamonds(reaches).reversed() }
  start = rng.below(row.size)

  kept = untangled(row[start..].list() + row[..start].list())
  expect (kept is none) == (20 * others > 800 * 800)
  if kept is some(ring) { expect twice_area(ring).abs() == 4 * 800 * 800 }
}

test "a line that's kept has nearly all that it went round, and little else" (seed: u64) {
  var rng = random.new(seed)
  var stroke = rectangle_mm(20, 20, 60, 60)
  for _ in 0..1 + rng.below(8) {
    i = rng.below(stroke.size)
    stray = Vector { x: 300.0 * rng.float() }.turned(360.0 * rng.float())
    stroke.insert(i + rng.below(2), (stroke[i].vector() + stray).nearest_point())
  }

  if untangled(stroke) is some(ring) {
    // These are about 1 mm apart, so counting them may be out by a hundredth of the area.
    points = List.filled_by(120 * 120, i => Point { x: i % 120 * 11, y: i / 120 * 11 })
    wrong = points.count(point => encloses(ring, point) != encloses(stroke, point))
    expect 100 * wrong <= (5 + 1) * points.count(point => encloses(ring, point))
  }
}
