import ../geometry/figure { Figure }
import ../helpers { block_mm, figure_of, rectangle_mm }
import ./ink { Ink, blue, red }

fn drawing_of(shapes: [(Ink, Figure)], limits: Limits = Limits {}) -> Drawing {
  var drawing = Drawing()
  drawing.limits = limits
  for (color, figure) in shapes { drawing.apply(:add(Shape("Shape", color, figure))) }

  drawing
}

fn count_for_pair(second: Ink, tenths_apart: Int, limits: Limits = Limits {}) -> Int {
  shapes = [(red, block_mm(0, 0, 20, 20)), (second, block_mm(20, 0, 20, 20).slid(tenths_apart, 0))]
  separate(drawing_of(shapes, limits: limits)).stencils.size
}

expect separate(Drawing()).stencils.is_empty()

test "one ink shares a stencil only beyond the narrowest strip" {
  expect count_for_pair(red, 30) == 2 and count_for_pair(red, 31) == 1
}

test "two inks share a stencil only beyond the brush margin, and beyond the strip" {
  expect count_for_pair(blue, 150) == 2 and count_for_pair(blue, 151) == 1
  expect count_for_pair(blue, 30, limits: Limits { brush: 0 }) == 2
  expect count_for_pair(blue, 2000, limits: Limits { has_one_ink_each: true }) == 2
  expect count_for_pair(red, 2000, limits: Limits { has_one_ink_each: true }) == 1
}

test "an ink is printed twice if another lies between its shapes" {
  pile = [
    (red, block_mm(0, 0, 90, 90)),
    (blue, block_mm(10, 10, 50, 50)),
    (red, block_mm(20, 20, 10, 10)),
  ]
  expect separate(drawing_of(pile)).stencil_of == [0, 1, 2]
}

test "a shape in pieces is printed in order, whichever piece is hidden" {
  pieces = figure_of([rectangle_mm(0, 0, 10, 10), rectangle_mm(100, 40, 10, 10)])
  cover = block_mm(70, 10, 70, 70)
  expect separate(drawing_of([(red, pieces), (blue, cover)])).stencil_of == [0, 1]
  expect separate(drawing_of([(blue, cover), (red, pieces)])).stencil_of == [0, 1]
}

test "a row needs two stencils, though taking its shapes in order would use three" {
  row = [0, 66, 22, 44].map(x => (red, block_mm(x, 0, 20, 20)))
  expect separate(drawing_of(row)).stencils.size == 2
}

test "a shape that could go anywhere joins its own ink" {
  shapes = [
    (red, block_mm(0, 0, 50, 50)),
    (blue, block_mm(10, 10, 9, 9)),
    (blue, block_mm(200, 0, 9, 9)),
  ]
  expect separate(drawing_of(shapes)).stencils == [[0], [1, 2]]
}

// The rest compares the search with trying every way, on rectangles whose gaps are plain
// arithmetic.
type Place = Int where 0 <= it <= 6
type Side = Int where 1 <= it <= 3
data Tile { x: Place, y: Place, width: Side, height: Side, is_red: Bool }

const tile_mm = 10
const tile_limits = Limits { strip: 100, brush: 250 }

fn may_go(lower: Tile, upper: Tile, first: Int, second: Int) -> Bool {
  across = max(0, max(upper.x - lower.x - lower.width, lower.x - upper.x - upper.width)) * tile_mm
  down = max(0, max(upper.y - lower.y - lower.height, lower.y - upper.y - upper.height)) * tile_mm
  if across == 0 and down == 0 { return first < second }
  needed = if lower.is_red == upper.is_red { 10 } else { 25 }
  first != second or across * across + down * down > needed * needed
}

fn can_finish(tiles: [Tile], chosen: [Int], count: Int) -> Bool {
  next = tiles.get(chosen.size) else return true
  for number in 0..count {
    var is_allowed = true
    for lower, own in chosen {
      is_allowed = is_allowed and may_go(tiles[lower], next, own, number)
    }

    if is_allowed and can_finish(tiles, chosen.list() + [number], count) { return true }
  }

  false
}

test "a small drawing gets the fewest stencils that keep the rules" (tiles: [Tile; 7]) {
  shapes = tiles.map(
    tile => (
      if tile.is_red { red } else { blue },
      block_mm(tile.x * tile_mm, tile.y * tile_mm, tile.width * tile_mm, tile.height * tile_mm),
    )
  )

  Separation { stencils, stencil_of, is_fewest } = separate(drawing_of(shapes, limits: tile_limits))
  for upper in 0..tiles.size {
    for lower in 0..upper {
      expect may_go(tiles[lower], tiles[upper], stencil_of[lower], stencil_of[upper])
    }
  }

  expect is_fewest and not can_finish(tiles, [], stencils.size - 1)
  expect stencils.all(layers => not layers.is_empty())
}

test "a crowded drawing is still sorted onto a few stencils" {
  // Each square is too close to its eight neighbors, so four stencils are needed and enough.
  places = List.filled_by(120, i => i * 49 % 120)
  shapes = places.map(place => (red, block_mm(place % 12 * 22, place / 12 * 22, 20, 20)))
  expect separate(drawing_of(shapes)).stencils.size == 4
}
