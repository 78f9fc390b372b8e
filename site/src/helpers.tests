// Builds figures, drawings and pictures for tests. Measurements are in millimeters, unless a name
// says tenths.
import random
import ./geometry/curves { Knot, curve_through }
import ./geometry/figure { Figure }
import ./geometry/point { Point, Vector, per_mm }
import ./geometry/ring { Ring }
import ./rules/drawing { Drawing }
import ./rules/ink { Ink, black, blue, ice, ochre, red }
import ./rules/shape { Shape }

pub fn at(x: Int, y: Int) -> Point { Point { x: x * per_mm, y: y * per_mm } }

pub fn line(corners: [(Int, Int)]) -> Ring { corners.map(((x, y)) => at(x, y)) }

// A rectangle is given by its top left corner and its size.
pub fn rectangle_mm(x: Int, y: Int, width: Int, height: Int) -> Ring {
  line([(x, y), (x + width, y), (x + width, y + height), (x, y + height)])
}

pub fn figure_of(rings: [Ring]) -> Figure { Figure.of(rings) else panic("the lines cross") }

pub fn block_mm(x: Int, y: Int, width: Int, height: Int) -> Figure {
  figure_of([rectangle_mm(x, y, width, height)])
}

pub fn block_tenths(x: Int, y: Int, width: Int, height: Int) -> Figure {
  corners = [(x, y), (x + width, y), (x + width, y + height), (x, y + height)]
  figure_of([corners.map(corner => Point { x: corner.0, y: corner.1 })])
}

// A square of 60 mm, with a center of 20 mm in the middle of it.
pub fn frame(x: Int, y: Int) -> Figure {
  figure_of([rectangle_mm(x, y, 60, 60), rectangle_mm(x + 20, y + 20, 20, 20)])
}

// A square of 60 mm, into whose top a tongue of sheet reaches.
pub fn slotted(width: Int, depth: Int) -> Figure {
  tongue = line([(30, 10), (30, 10 + depth), (30 + width, 10 + depth), (30 + width, 10)])
  figure_of([line([(10, 10)]) + tongue + line([(70, 10), (70, 70), (10, 70)])])
}

pub fn drawing_with(shapes: [(Str, Ink, Figure)]) -> Drawing {
  var drawing = Drawing()
  for (name, color, figure) in shapes { drawing.apply(:add(Shape(name, color, figure))) }

  drawing
}

// Ten stripes, red and blue by turns, which begin 20 mm apart.
pub fn stripes(width_tenths: Int) -> Drawing {
  var drawing = Drawing()
  for i in 0..10 {
    figure = block_tenths(1000 + 200 * i, 1000, width_tenths, 1000)
    drawing.apply(:add(Shape("Stripe {i + 1}", if i % 2 == 0 { red } else { blue }, figure)))
  }

  drawing
}

// A thin black line near the right edge of a sea, which overlaps some ice.
pub fn shore(stroke: Figure) -> Drawing {
  drawing_with([
    ("Ice", ice, block_mm(50, 100, 70, 50)),
    ("Sea", blue, block_mm(100, 100, 150, 100)),
    ("Line", black, stroke),
  ])
}

// Sun and Moon lie on Sea, and need a second stencil. Nothing lies on Cloud or Mist.
pub fn bay() -> Drawing {
  drawing_with([
    ("Sea", blue, block_mm(50, 150, 200, 100)),
    ("Cloud", ice, block_mm(100, 90, 40, 20)),
    ("Mist", ice, block_mm(180, 90, 40, 20)),
    ("Sun", ochre, block_mm(100, 120, 40, 50)),
    ("Moon", ochre, block_mm(180, 120, 40, 50)),
  ])
}

// The bay's two steps, as the printing screen lists them.
pub const bay_first_step = "1 Blue through 1 (Sea) Ice through 2 (Cloud), 3 (Mist)"
pub const bay_second_step = "2 Ochre through 1 (Sun), 2 (Moon)"

pub fn with_second_coats(drawing: Drawing, names: [Str]) -> Drawing {
  var coated = copy drawing
  for shape in drawing.shapes {
    if names.has(shape.name) { coated.apply(:set_second_coat(shape.id, true)) }
  }

  coated
}

// 15 rows of 20 squares, stacked row by row.
pub fn checkerboard() -> Drawing {
  drawing_with(List.filled_by(300, i => {
    (x, y) = (i % 20, i / 20)
    ("Square", if (x + y) % 2 == 0 { red } else { blue }, block_mm(20 * x, 20 * y, 20, 20))
  }))
}

// 29 dots round a circle, each in an ink of its own. With a brush margin of 60 mm, each is within
// reach of nine on each side. Pairing them across the circle takes 15 stencils, but no more than
// ten are all within reach of each other, so a search is slow to find that, and slower to rule
// out 14.
pub fn circle_of_dots() -> Drawing {
  drawing_with(List.filled_by(29, i => {
    arm = Vector { x: 350.0 }.turned(360.0 * F64(i) / 29.0)
    place = (Vector { x: 1000.0, y: 1000.0 } + arm).nearest_point()
    ("Dot", Ink { ..red, name: "Red {i}" }, block_tenths(place.x, place.y, 10, 10))
  }))
}

// Any closed line, on a grid so small that its corners often line up, meet or fall on an edge.
pub fn scrawl(edit rng: random.Rng, corners: Int) -> Ring {
  List.filled_by(corners, _ => Point { x: rng.below(7), y: rng.below(7) })
}

// One or two lines, with corners or with curves, that are pulled out to random places for as long
// as they don't cross. That leaves wedges, necks and slivers, of both sheet and opening.
pub fn tangle(seed: u64, strip: Int) -> Figure {
  var rng = random.new(seed)
  size = F64(strip) * (4.0 + 12.0 * rng.float())
  var lines = List.filled(1 + rng.below(2), List<Knot>()), figure: Figure? = none
  is_corner = rng.chance(0.6)
  var pulls = 1 + rng.below(10)
  while figure is none or pulls > 0 {
    var next = copy lines
    for edit knots in next {
      if figure is none { knots.clear() } else if rng.chance(0.5) { continue }
      for _ in 0..if figure is none { 3 } else { 1 } {
        place = Vector { x: 500.0 + size * rng.float(), y: 500.0 + size * rng.float() }
        knots.insert(rng.below(knots.size + 1), Knot { place, is_corner })
      }
    }

    figure = Figure.of(next.map(knots => curve_through(knots))) else continue
    (lines, pulls) = (next, pulls - 1)
  }

  figure else panic("the loop waits for one")
}

// `color_at` gives each pixel's blue, green and red. The width has to be a multiple of 4.
pub fn bmp(width: Int, height: Int, color_at: fn(Int, Int) -> [u8; 3]) -> List<u8> {
  header = 54
  var file = List<u8>()
  file.extend("BM")
  (file_size, info_size, one_plane_of_24_bits) = (header + width * height * 3, 40, 24 << 16 | 1)
  for word in [file_size, 0, header, info_size, width, height, one_plane_of_24_bits] {
    file.put_le32(u32(word))
  }

  file.grow_by(header - file.size, 0)
  for y in reverse 0..height {
    for x in 0..width { file.extend(color_at(x, y)) }
  }

  file
}

// A BMP file of 84 by 60 pixels, which fits the usual paper at 5 mm to a pixel. It has a red square
// from 50 to 200 mm each way, with a white center from 100 to 150, and a blue bar beside it.
pub fn scan() -> List<u8> {
  bmp(84, 60, (x, y) => {
    is_red = 10 <= x < 40 and 10 <= y < 40 and not (20 <= x < 30 and 20 <= y < 30)
    is_blue = 50 <= x < 80 and 10 <= y < 20
    if is_red { [40, 50, 200] } else if is_blue { [160, 90, 40] } else { [250, 250, 250] }
  })
}

// A BMP file that fills the usual paper, and is white but for a black line of 0.2 mm with smooth
// edges. `distance` is about how far a place is from the middle of the line, all in millimeters.
// The pixels are written as runs, since there may be 70 million.
pub fn pen_scan(width: Int, distance: fn(Vector) -> F64) -> List<u8> {
  (height, size) = ((width * 300 + 210) / 420, 420.0 / F64(width))
  var runs = List<u8>()
  for y in reverse 0..height {
    var x = 0
    while x < width {
      away = distance(Vector { x: F64(x) + 0.5, y: F64(y) + 0.5 } * size)
      inked = min(away + 0.1, size / 2.0) - max(away - 0.1, -size / 2.0)
      count = ((away - 0.5) / size / 2.0).to_int_clamped(1, min(255, width - x))
      runs.extend([u8(count), u8((255.0 - 255.0 * inked / size).round().to_int_clamped(0, 255))])
      x += count
    }

    runs.extend([0, if y == 0 { 1 } else { 0 }])
  }

  var file = List<u8>()
  file.extend("BM")
  (header, info_size, one_plane_of_8_bits, in_runs) = (54 + 4 * 256, 40, 8 << 16 | 1, 1)
  for word in [
    header + runs.size,
    0,
    header,
    info_size,
    width,
    height,
    one_plane_of_8_bits,
    in_runs,
  ] {
    file.put_le32(u32(word))
  }

  file.grow_by(54 - file.size, 0)
  for gray in 0..256 { file.extend([u8(gray), u8(gray), u8(gray), 0]) }
  file + runs
}
