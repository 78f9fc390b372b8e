import ../helpers { at, line, square }
import ./bounds { Bounds }
import ./figure { Figure }
import ./point { Point }

test "corners are joined by straight lines" {
  knots = square(10, 10, 30, 20).map(point => Knot { place: point.vector(), is_corner: true })
  expect curve_through(knots) == square(10, 10, 30, 20)
}

test "a curve through a square's corners is nearly its circle" {
  curve = curve_through(square(20, 20, 60, 60).map(point => Knot { place: point.vector() }))
  expect curve.all(point => point.vector().distance_to(at(50, 50).vector()).is_near(424.0, 15.0))
}

test "an oval fills its box, whichever corner it starts from" {
  drawn = oval(at(90, 50).vector(), at(10, 10).vector())
  expect Bounds.around(drawn) == Bounds.around(square(10, 10, 80, 40))
  expect (F64(twice_area(drawn).abs()) / 200.0).is_near(pi * 40.0 * 20.0, 15.0)
}

test "a stroke that overshoots its start loses just its tails" {
  stroke = line([(0, 10), (12, 10), (50, 10), (50, 50), (10, 50), (10, 12), (10, 0)])
  expect untangled(stroke) == line([(12, 10), (50, 10), (50, 50), (10, 50), (10, 12)])
}

type Small = Int where 0 <= it <= 20

test "any scribble is untangled into a figure, or into nothing" (scribble: [(Small, Small)]) {
  drawn = untangled(scribble.map(((x, y)) => Point { x, y }))
  expect Figure.of([drawn]) is not none or twice_area(drawn) == 0
}
