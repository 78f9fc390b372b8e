// A picture of the artist's drawing, and where it lies on the paper.
import json { Json }
import ../geometry/point { Vector }
import ./shape { Paper }

// Each pixel has four bytes: red, green, blue and opacity.
pub data Bitmap { width: Int, height: Int, bytes: List<u8> }

pub fn Bitmap.color_at(self, x: Int, y: Int) -> (Int, Int, Int) {
  at = (y * @width + x) * 4
  (@bytes[at], @bytes[at + 1], @bytes[at + 2])
}

// A picture may be larger than the paper, and hang over its edges, so that it can be cropped.
pub const farthest = 30_000
pub const narrowest = 100

type Offset = Int where -farthest <= it <= farthest
type Width = Int where narrowest <= it <= farthest

pub data Placing { left: Offset = 0, top: Offset = 0, width: Width = narrowest }
pub Placing is Json

// As large as fits, in the middle of the paper.
pub fn Placing.fitted(bitmap: Bitmap, paper: Paper) -> Placing {
  width = max(narrowest, min(paper.width, paper.height * bitmap.width / bitmap.height))
  height = min(paper.height, width * bitmap.height / bitmap.width)
  Placing { left: (paper.width - width) / 2, top: (paper.height - height) / 2, width }
}

pub fn Placing.pixel_size(self, bitmap: Bitmap) -> F64 { F64(@width) / F64(bitmap.width) }
pub fn Placing.height(self, bitmap: Bitmap) -> F64 { @pixel_size(bitmap) * F64(bitmap.height) }
pub fn Placing.corner(self) -> Vector { Vector { x: F64(@left), y: F64(@top) } }

expect Placing.fitted(Bitmap { width: 100, height: 100, bytes: [] }, Paper {})
  == Placing { left: 600, top: 0, width: 3000 }

expect Placing.fitted(Bitmap { width: 420, height: 100, bytes: [] }, Paper {})
  == Placing { left: 0, top: 1000, width: 4200 }
