// Builds figures for tests, from measurements in millimeters.
import ./geometry/figure { Figure }
import ./geometry/point { Point, per_mm }
import ./geometry/ring { Ring }

pub fn at(x: Int, y: Int) -> Point { Point { x: x * per_mm, y: y * per_mm } }

pub fn line(corners: [(Int, Int)]) -> Ring { corners.map(((x, y)) => at(x, y)) }

pub fn square(x: Int, y: Int, width: Int, height: Int) -> Ring {
  line([(x, y), (x + width, y), (x + width, y + height), (x, y + height)])
}

pub fn figure_of(rings: [Ring]) -> Figure { Figure.of(rings) else panic("the lines cross") }

pub fn block(x: Int, y: Int, width: Int, height: Int) -> Figure {
  figure_of([square(x, y, width, height)])
}

// A square of 60 mm, with a center of 20 mm in the middle of it.
pub fn frame(x: Int, y: Int) -> Figure {
  figure_of([square(x, y, 60, 60), square(x + 20, y + 20, 20, 20)])
}

// A square of 60 mm, into whose top a tongue of sheet reaches.
pub fn slotted(width: Int, depth: Int) -> Figure {
  tongue = line([(30, 10), (30, 10 + depth), (30 + width, 10 + depth), (30 + width, 10)])
  figure_of([line([(10, 10)]) + tongue + line([(70, 10), (70, 70), (10, 70)])])
}
