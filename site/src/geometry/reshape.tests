import ../helpers { at, line, rectangle_mm }

test "pulling an edge makes a corner there, and leaves distant corners alone" {
  rings = [rectangle_mm(10, 10, 40, 40)]
  expect grip_at(rings, at(30, 20).vector(), 50.0) is none
  grip = grip_at(rings, at(30, 11).vector(), 50.0) else panic("it's within reach")
  expect grip.pulled(Vector { y: -50.0 }, 100.0)
    == [line([(10, 10), (30, 5), (50, 10), (50, 50), (10, 50)])]
}

test "points near the held one follow it, on both sides" {
  grip = grip_at([line([(20, 10), (30, 10), (20, 90), (10, 10)])], at(20, 10).vector(), 5.0)
    else panic("it's a corner")
  expect grip.pulled(Vector { y: 20.0 }, 200.0) == [line([(20, 12), (30, 11), (20, 90), (10, 11)])]
}

test "a transform keeps the rings on the paper, or is refused" {
  wedge = [line([(0, 0), (40, 0), (0, 20)])]
  expect transformed(wedge, :flip, 1000, 1000) == [line([(40, 0), (0, 0), (40, 20)])]
  expect transformed(wedge, :turn(90.0), 1000, 1000) == [line([(30, 0), (30, 40), (10, 0)])]
  expect transformed(wedge, :resize(2.0), 1000, 1000) == [line([(0, 0), (80, 0), (0, 40)])]
  expect transformed(wedge, :resize(3.0), 1000, 1000) is none
}
