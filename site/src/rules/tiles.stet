// Splits a full-size pattern over pages that an office printer can take.
import ./pattern { border, sheet_height, sheet_width }
import ./shape { Paper }

// Each page repeats this much of its neighbors, beyond the lines where they join.
pub const overlap = 50

// How much of the pattern is between a page's joins. With the overlap, a caption and a margin of
// 10 mm, it fits both of the sizes that are named.
pub table PageSize | label: Str      | width: Int | height: Int {
  small            | "Letter or A4"  | 1780       | 2340
  large            | "Tabloid or A3" | 2480       | 3740
}

// `left` and `top` are where the page's joins are on the pattern.
pub data Tile { row: Int, column: Int, left: Int, top: Int }

// Each point of a sheet of this size is between the joins of some page.
spec fn covers(tiles: [Tile], page: PageSize, width: Int, height: Int) -> Bool {
  every x in 0..width {
    every y in 0..height { is_on_a_page(tiles, page, x - border, y - border) }
  }
}

spec fn is_on_a_page(tiles: [Tile], page: PageSize, x: Int, y: Int) -> Bool {
  any tile in tiles {
    tile.left <= x < tile.left + page.width and tile.top <= y < tile.top + page.height
  }
}

pub fn tiles_for(paper: Paper, page: PageSize) -> List<Tile> {
  claim covers(result, page, paper.width + 2 * border, paper.height + 2 * border)

  // A page's row and column say where it goes, so pages that are side by side meet at their joins.
  claim every tile in result {
    tile.left == (tile.column - 1) * page.width - border
      and tile.top == (tile.row - 1) * page.height - border
  }

  var tiles = List<Tile>()
  for row, top in joins(sheet_height(paper), page.height) {
    invariant covers(tiles, page, sheet_width(paper), row * page.height)

    for column, left in joins(sheet_width(paper), page.width) {
      invariant covers(tiles, page, sheet_width(paper), row * page.height)

      tiles.push(Tile { row: row + 1, column: column + 1, left, top })
    }
  }

  tiles
}

// Where each page starts, along one side of a sheet.
fn joins(length: Int, step: Int) -> List<Int> {
  require 0 < length and 0 < step

  // The pages follow on from each other, from edge to edge, and the last one is needed.
  claim result.size > 0 and result[0] == -border
  claim every i in 1..result.size { result[i] == result[i - 1] + step }
  claim result[result.size - 1] < length - border <= result[result.size - 1] + step

  List.filled_by(length.ceil_div(step), i => i * step - border)
}

test "a sheet of 480 by 360 mm takes six small pages, or two large ones" {
  expect tiles_for(Paper {}, :small).size == 6
  expect tiles_for(Paper {}, :large) == [
    Tile { row: 1, column: 1, left: -300, top: -300 },
    Tile { row: 1, column: 2, left: 2180, top: -300 },
  ]
}
