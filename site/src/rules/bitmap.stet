// A picture of the artist's drawing, and where it lies on the paper.
import json { Json }
import ../geometry/point { Vector }
import ./shape { Paper, PaperSide }

// Each pixel has four bytes: red, green, blue and opacity.
pub data Bitmap { width: Int, height: Int, bytes: List<u8> }

pub fn Bitmap.color_at(self, x: Int, y: Int) -> (Int, Int, Int) {
  at = (y * @width + x) * 4
  (@bytes[at], @bytes[at + 1], @bytes[at + 2])
}

// A picture may be larger than the paper, and hang over its edges, so that it can be cropped.
pub const farthest = 30_000
pub const narrowest = 100

type Offset = Int where -farthest <= it <= farthest
type Width = Int where narrowest <= it <= farthest

pub data Placing { left: Offset = 0, top: Offset = 0, width: Width = narrowest }
pub Placing is Json

// As large as fits, in the middle of the paper.
pub fn Placing.fitted(bitmap: Bitmap, paper: Paper) -> Placing {
  width = max(narrowest, min(paper.width, paper.height * bitmap.width / bitmap.height))
  height = min(paper.height, width * bitmap.height / bitmap.width)
  Placing { left: (paper.width - width) / 2, top: (paper.height - height) / 2, width }
}

pub fn Placing.pixel_size(self, bitmap: Bitmap) -> F64 { F64(@width) / F64(bitmap.width) }
pub fn Placing.height(self, bitmap: Bitmap) -> F64 { @pixel_size(bitmap) * F64(bitmap.height) }
pub fn Placing.corner(self) -> Vector { Vector { x: F64(@left), y: F64(@top) } }

// The pixels whose middles are on the paper, if there are any, and where their top left corner is.
pub fn Placing.crop(self, bitmap: Bitmap, paper: Paper) -> (Bitmap, Vector)? {
  size = @pixel_size(bitmap)
  (left, width) = try pixels_within(paper.width, @left, size, bitmap.width)
  (top, height) = try pixels_within(paper.height, @top, size, bitmap.height)
  var bytes = List<u8>()
  for row in top..top + height {
    start = (row * bitmap.width + left) * 4
    bytes.extend(bitmap.bytes[start..start + width * 4])
  }

  (Bitmap { width, height, bytes }, @corner() + Vector { x: F64(left), y: F64(top) } * size)
}

// Of a line of pixels that starts at `offset`, the first that's on the paper and how many are.
fn pixels_within(side: PaperSide, offset: Offset, size: F64, count: Int) -> (Int, Int)? {
  first = max(0, (F64(-offset) / size - 0.5).ceil().to_int_clamped())
  last = min(count - 1, (F64(side - offset) / size - 0.5).floor().to_int_clamped())
  if first <= last { (first, last - first + 1) } else { none }
}

expect Placing.fitted(Bitmap { width: 100, height: 100, bytes: [] }, Paper {})
  == Placing { left: 600, top: 0, width: 3000 }

expect Placing.fitted(Bitmap { width: 420, height: 100, bytes: [] }, Paper {})
  == Placing { left: 0, top: 1000, width: 4200 }
