// Builds figures for tests, from measurements in millimeters.
import random
import ./geometry/figure { Figure }
import ./geometry/point { Point, per_mm }
import ./geometry/ring { Ring }

pub fn at(x: Int, y: Int) -> Point { Point { x: x * per_mm, y: y * per_mm } }

pub fn line(corners: [(Int, Int)]) -> Ring { corners.map(((x, y)) => at(x, y)) }

pub fn square(x: Int, y: Int, width: Int, height: Int) -> Ring {
  line([(x, y), (x + width, y), (x + width, y + height), (x, y + height)])
}

pub fn figure_of(rings: [Ring]) -> Figure { Figure.of(rings) else panic("the lines cross") }

pub fn block(x: Int, y: Int, width: Int, height: Int) -> Figure {
  figure_of([square(x, y, width, height)])
}

// A square of 60 mm, with a center of 20 mm in the middle of it.
pub fn frame(x: Int, y: Int) -> Figure {
  figure_of([square(x, y, 60, 60), square(x + 20, y + 20, 20, 20)])
}

// A square of 60 mm, into whose top a tongue of sheet reaches.
pub fn slotted(width: Int, depth: Int) -> Figure {
  tongue = line([(30, 10), (30, 10 + depth), (30 + width, 10 + depth), (30 + width, 10)])
  figure_of([line([(10, 10)]) + tongue + line([(70, 10), (70, 70), (10, 70)])])
}

// Any closed line, on a grid so small that its corners often line up, meet or fall on an edge.
pub fn scrawl(edit rng: random.Rng, corners: Int) -> Ring {
  List.filled_by(corners, _ => Point { x: rng.below(7), y: rng.below(7) })
}

// A BMP file of 84 by 60 pixels, which fits the usual paper at 5 mm to a pixel. It has a red square
// from 50 to 200 mm each way, with a white center from 100 to 150, and a blue bar beside it.
pub fn scan() -> List<u8> {
  (width, height, header) = (84, 60, 54)
  var file = List<u8>()
  file.extend("BM")
  (file_size, info_size, one_plane_of_24_bits) = (header + width * height * 3, 40, 24 << 16 | 1)
  for word in [file_size, 0, header, info_size, width, height, one_plane_of_24_bits] {
    file.put_le32(u32(word))
  }

  file.grow_by(header - file.size, 0)
  for y in reverse 0..height {
    for x in 0..width {
      is_red = 10 <= x < 40 and 10 <= y < 40 and not (20 <= x < 30 and 20 <= y < 30)
      is_blue = 50 <= x < 80 and 10 <= y < 20
      file.extend(
        if is_red { [40, 50, 200] } else if is_blue { [160, 90, 40] } else { [250, 250, 250] }
      )
    }
  }

  file
}
