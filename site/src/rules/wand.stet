// Traces the patch of one color that's under a place in the picture.
import ../geometry/curves { simplified }
import ../geometry/figure { Figure }
import ../geometry/point { Vector }
import ../geometry/ring { Ring, twice_area }
import ./bitmap { Bitmap, Placing }
import ./shape { Paper }

// A patch or a center under 2 mm square is taken for a speck in the photo.
const smallest_area = 20 * 20

// A border is straightened by up to half a pixel, but by no more than this in a coarse picture.
const roughest = 5.0

// `tolerance` is how far a pixel's red, green or blue may be from those of the first.
pub data Settings { tolerance: Int = 48, keeps_centers: Bool = true, matches_ink: Bool = true }

pub data Traced { figure: Figure, color: (Int, Int, Int) }

type Patch { width: Int, height: Int, pixels: List<Bool> }

// Up, right, down and left. Going clockwise along one side of a pixel heads toward the next.
const outward = [(0, -1), (1, 0), (0, 1), (-1, 0)]

pub fn trace_at(
  place: Vector,
  bitmap: Bitmap,
  placing: Placing,
  paper: Paper,
  settings: Settings,
) -> Traced? {
  pixel_size = placing.pixel_size(bitmap)
  (cropped, corner) = try placing.crop(bitmap, paper)
  start = (place - corner) / pixel_size
  x = try start.x.floor().to_int(0, cropped.width - 1)
  y = try start.y.floor().to_int(0, cropped.height - 1)

  // Lines can run into each other as they're straightened and put on the paper's grid. Dropping
  // either would lose part of the shape, so they're straightened less, and then drawn bolder.
  var patch = flood(cropped, x, y, settings.tolerance), size = pixel_size
  loop {
    borders = patch.borders()
    lines = borders[..if settings.keeps_centers { borders.size } else { 1 }].map(
      border => smoothed(border).map(each => paper.nearest(corner + each * size))
    )

    for share in [1.0, 0.5] {
      rings = lines.map(line => simplified(line, (size / 2.0).clamp(1.0, roughest) * share))
      if is_speck(rings[0]) { return none }
      if Figure.of(rings.filter(line => not is_speck(line))) is some(figure) {
        return Traced { figure, color: cropped.color_at(x, y) }
      }
    }

    (patch, size) = (patch.bolder(), size * 2.0)
  }
}

fn is_speck(line: Ring) -> Bool { twice_area(line).abs() < 2 * smallest_area }

fn flood(bitmap: Bitmap, start_x: Int, start_y: Int, tolerance: Int) -> Patch {
  (width, height) = (bitmap.width, bitmap.height)
  (red, green, blue) = bitmap.color_at(start_x, start_y)
  var pixels = List.filled(width * height, false)
  var waiting: List<Int> = [start_y * width + start_x]
  while waiting.pop() is some(at) {
    if pixels[at] { continue }
    (x, y) = (at % width, at / width)
    (r, g, b) = bitmap.color_at(x, y)
    if max((r - red).abs(), max((g - green).abs(), (b - blue).abs())) > tolerance { continue }
    pixels[at] = true
    if x > 0 { waiting.push(at - 1) }
    if x + 1 < width { waiting.push(at + 1) }
    if y > 0 { waiting.push(at - width) }
    if y + 1 < height { waiting.push(at + width) }
  }

  Patch { width, height, pixels }
}

fn Patch.has(self, x: Int, y: Int) -> Bool {
  0 <= x < @width and 0 <= y < @height and @pixels[y * @width + x]
}

// The patch in pixels that are twice as large. An odd row or column joins the one before it.
fn Patch.bolder(self) -> Patch {
  (width, height) = (max(1, @width / 2), max(1, @height / 2))
  var pixels = List.filled(width * height, false)
  for at, is_in in @pixels {
    (x, y) = (min(at % @width / 2, width - 1), min(at / @width / 2, height - 1))
    if is_in { pixels[y * width + x] = true }
  }

  Patch { width, height, pixels }
}

// Every border runs along the top of some pixel, and the outer one is met first.
fn Patch.borders(self) -> List<List<Vector>> {
  var borders = List<List<Vector>>(), tops_walked = Set<Int>()
  for y in 0..@height {
    for x in 0..@width {
      if @has(x, y) and not @has(x, y - 1) and not tops_walked.has(y * @width + x) {
        borders.push(@walk_from(x, y, edit tops_walked))
      }
    }
  }

  borders
}

// Follows a border with the patch on the right, and returns the middle of each pixel's side.
fn Patch.walk_from(self, start_x: Int, start_y: Int, edit tops_walked: Set<Int>) -> List<Vector> {
  var border = List<Vector>(), x = start_x, y = start_y, side = 0
  loop {
    ((out_x, out_y), (ahead_x, ahead_y)) = (outward[side], outward[(side + 1) % 4])
    border.push(Vector { x: F64(2 * x + 1 + out_x), y: F64(2 * y + 1 + out_y) } / 2.0)
    if side == 0 { tops_walked.add(y * @width + x) }

    if not @has(x + ahead_x, y + ahead_y) {
      side = (side + 1) % 4
    } else if @has(x + ahead_x + out_x, y + ahead_y + out_y) {
      (x, y, side) = (x + ahead_x + out_x, y + ahead_y + out_y, (side + 3) % 4)
    } else {
      (x, y) = (x + ahead_x, y + ahead_y)
    }

    if (x, y, side) == (start_x, start_y, 0) { return border }
  }
}

// Takes the stair steps out of a border.
fn smoothed(border: [Vector]) -> List<Vector> {
  List.filled_by(border.size, i => {
    (border[(i + border.size - 1) % border.size] + border[i] + border[(i + 1) % border.size]) / 3.0
  })
}
