import ../geometry/figure { Figure }
import ../helpers { block_mm, drawing_with, figure_of, rectangle_mm }
import ./cards { Card, drawing_of, fewest_stencils }
import ./ink { Ink, blue, red }

fn separation_of(shapes: [(Ink, Figure)], limits: Limits = Limits {}) -> Separation {
  var drawing = drawing_with(shapes.map(((color, figure)) => ("Shape", color, figure)))
  drawing.limits = limits
  separate(drawing)
}

fn count_for_pair(second: Ink, tenths_apart: Int, limits: Limits = Limits {}) -> Int {
  shapes = [(red, block_mm(0, 0, 20, 20)), (second, block_mm(20, 0, 20, 20).slid(tenths_apart, 0))]
  separation_of(shapes, limits: limits).stencils.size
}

expect separate(Drawing()).stencils.is_empty()

test "one ink shares a stencil only beyond the narrowest strip" {
  expect count_for_pair(red, 30) == 2 and count_for_pair(red, 31) == 1
}

test "two inks share a stencil only beyond the brush margin, and beyond the strip" {
  expect count_for_pair(blue, 150) == 2 and count_for_pair(blue, 151) == 1
  expect count_for_pair(blue, 30, limits: Limits { brush: 0 }) == 2
  expect count_for_pair(blue, 2000, limits: Limits { has_one_ink_each: true }) == 2
  expect count_for_pair(red, 2000, limits: Limits { has_one_ink_each: true }) == 1
}

test "an ink is printed twice if another lies between its shapes" {
  pile = [
    (red, block_mm(0, 0, 90, 90)),
    (blue, block_mm(10, 10, 50, 50)),
    (red, block_mm(20, 20, 10, 10)),
  ]
  expect separation_of(pile).stencil_of == [0, 1, 2]
}

test "a shape in pieces is printed in order, whichever piece is hidden" {
  pieces = figure_of([rectangle_mm(0, 0, 10, 10), rectangle_mm(100, 40, 10, 10)])
  cover = block_mm(70, 10, 70, 70)
  expect separation_of([(red, pieces), (blue, cover)]).stencil_of == [0, 1]
  expect separation_of([(blue, cover), (red, pieces)]).stencil_of == [0, 1]
}

test "a row needs two stencils, though taking its shapes in order would use three" {
  row = [0, 66, 22, 44].map(x => (red, block_mm(x, 0, 20, 20)))
  expect separation_of(row).stencils.size == 2
}

test "a shape that could go anywhere joins its own ink" {
  shapes = [
    (red, block_mm(0, 0, 50, 50)),
    (blue, block_mm(10, 10, 9, 9)),
    (blue, block_mm(200, 0, 9, 9)),
  ]
  expect separation_of(shapes).stencils == [[0], [1, 2]]
}

// A card's place and size are drawn in steps of 10 mm, so that gaps are often exactly a limit.
type Place = Int where 0 <= it <= 6
type Side = Int where 1 <= it <= 3

test "a small drawing gets the fewest stencils that keep the rules" (
  drawn: [(Place, Place, Side, Side, Bool); 7],
) {
  limits = Limits { strip: 100, brush: 250 }
  cards = drawn.map(((x, y, width, height, is_red)) => Card {
    x: 100 * x,
    y: 100 * y,
    width: 100 * width,
    height: 100 * height,
    ink: if is_red { red } else { blue },
  })

  Separation { stencils, stencil_of, is_fewest } = separate(drawing_of(cards, limits: limits))
  for upper, over in cards {
    for lower, under in cards[..upper] {
      expect stencil_of[lower] < stencil_of[upper] or not under.touches(over)
      expect stencil_of[lower] != stencil_of[upper] or under.may_share_with(over, limits)
    }
  }

  expect is_fewest
  expect stencils.size == fewest_stencils(cards, limits, (under, over) => under.touches(over))
  expect stencils.all(layers => not layers.is_empty())
}

test "a crowded drawing is still sorted onto a few stencils" {
  // Each square is too close to its eight neighbors, so four stencils are needed and enough.
  places = List.filled_by(120, i => i * 49 % 120)
  shapes = places.map(place => (red, block_mm(place % 12 * 22, place / 12 * 22, 20, 20)))
  expect separation_of(shapes).stencils.size == 4
}
