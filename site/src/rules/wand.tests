import random
import ../helpers { at }
import ./bitmap { narrowest }

fn bitmap_of(side: Int, is_dark: fn(Int, Int) -> Bool) -> Bitmap {
  var bytes = List<u8>()
  for i in 0..side * side {
    gray: u8 = if is_dark(i % side, i / side) { 30 } else { 240 }
    bytes.extend([gray, gray, gray, 255])
  }

  Bitmap { width: side, height: side, bytes }
}

// Each pixel is half a millimeter, and the middle of the picture is at (70, 60).
const placing = Placing { left: 200, top: 100, width: 1000 }

fn washer() -> Bitmap {
  bitmap_of(200, (x, y) => {
    distance = (F64(x) - 99.5).hypot(F64(y) - 99.5)
    30.0 < distance < 80.0 and (x, y) != (100, 50)
  })
}

test "a washer is traced to within a pixel, with its center and without its speck" {
  traced = trace_at(at(70, 30).vector(), washer(), placing, Paper {}, Settings {})
    else panic("it's dark there")
  expect traced.figure.rings.size == 2 and traced.color == (30, 30, 30)
  for (line, radius) in [(traced.figure.rings[0], 400.0), (traced.figure.rings[1], 150.0)] {
    expect line.all(point => point.vector().distance_to(at(70, 60).vector()).is_near(radius, 5.0))
    expect line.size < 100
  }
}

test "centers can be left out, and a speck or a place off the picture gives nothing" {
  solid = Settings { keeps_centers: false }
  expect trace_at(at(70, 30).vector(), washer(), placing, Paper {}, solid)?.figure.rings.size == 1
  expect trace_at(Vector { x: 702.0, y: 352.0 }, washer(), placing, Paper {}, solid) is none
  expect trace_at(at(19, 30).vector(), washer(), placing, Paper {}, solid) is none
  expect trace_at(at(120, 30).vector(), washer(), placing, Paper {}, solid) is none
}

test "a patch that runs off the paper is cut at its edge" {
  paper = Paper { width: 1000, height: 3000 }
  traced = trace_at(at(70, 30).vector(), washer(), placing, paper, Settings {})
    else panic("it's dark there")
  expect traced.figure.bounds().right == 1000 and traced.figure.centers().size == 1
}

test "a center that runs off the paper stays bare" {
  paper = Paper { width: 800, height: 3000 }
  traced = trace_at(at(40, 60).vector(), washer(), placing, paper, Settings {})
    else panic("it's dark there")
  expect traced.figure.covers(at(40, 60)) and not traced.figure.covers(at(70, 60))
}

test "of two arms that only join beyond the paper, the one that's clicked is traced" {
  hook = bitmap_of(200, (x, y) => 20 <= y < 180 and (x > 180 or y < 40 or y >= 100))
  paper = Paper { width: 1000, height: 3000 }
  traced =
    trace_at(at(60, 25).vector(), hook, placing, paper, Settings {}) else panic("it's dark there")
  expect traced.figure.covers(at(60, 25)) and not traced.figure.covers(at(60, 80))
}

test "a hairline in a fine picture doesn't lose the part that's clicked" {
  dumbbell = bitmap_of(1000, (column, row) => {
    (x, y) = (F64(column) - 300.0, F64(row) - 300.0)
    is_on_line = 0.0 < x < 600.0 and (y - x / 2.0 - 20.0 * (F64(column) / 40.0).sin()).abs() < 1.0
    is_on_line or x.hypot(y) < 100.0 or (x - 600.0).hypot(y - 300.0) < 150.0
  })

  traced = trace_at(at(17, 17).vector(), dumbbell, Placing { width: 571 }, Paper {}, Settings {})
    else panic("it's dark there")
  expect traced.figure.covers(at(17, 17)) and traced.figure.covers(at(51, 34))
}

test "a patch with hundreds of flecks is traced at once, though the paper crops it" {
  var rng = random.new(1)
  flecks = List.filled_by(170 * 170, _ => rng.chance(0.2))
  pencil = bitmap_of(1360, (x, y) => (x < 40 and y < 40) or not flecks[y / 8 * 170 + x / 8])
  traced = trace_at(at(5, 5).vector(), pencil, Placing { width: 4200 }, Paper {}, Settings {})
    else panic("it's dark there")
  expect traced.figure.centers().size > 500
}

test "any noise is traced without a panic, and stays on the paper" (
  noise: [Bool; 64],
  spread: Placing,
) {
  bitmap = bitmap_of(8, (x, y) => noise[y * 8 + x])
  middle = spread.corner() + F64(spread.width) / 2.0
  if trace_at(middle, bitmap, spread, Paper {}, Settings {}) is some(traced) {
    expect Paper {}.holds(traced.figure)
  }
}

// The rest compares the wand with a plain answer, on pictures of blots and hairlines.
const doodle_side = 96

fn doodle(edit rng: random.Rng) -> List<Bool> {
  var is_dark = List.filled(doodle_side * doodle_side, false)
  for _ in 0..4 + rng.below(12) {
    from = Vector { x: rng.float(), y: rng.float() } * F64(doodle_side)
    course = Vector { x: 1.0 + 60.0 * rng.float() }.turned(360.0 * rng.float())
    radius = if rng.chance(0.5) { 0.5 + rng.float() } else { 3.0 + 15.0 * rng.float() }
    adds_ink = rng.chance(0.65)
    for i in 0..is_dark.size {
      arm = Vector { x: F64(i % doodle_side), y: F64(i / doodle_side) } - from
      along = (arm.dot(course) / course.dot(course)).clamp(0.0, 1.0)
      if arm.distance_to(course * along) < radius { is_dark[i] = adds_ink }
    }
  }

  is_dark
}

// The pixels that can be reached from `start`, by steps between those that are allowed.
fn reached_from(start: Int, is_allowed: [Bool]) -> Set<Int> {
  var reached = Set.of([start]), waiting: List<Int> = [start]
  while waiting.pop() is some(i) {
    for (across, down) in [(-1, 0), (1, 0), (0, -1), (0, 1)] {
      (x, y) = (i % doodle_side + across, i / doodle_side + down)
      next = y * doodle_side + x
      if not (0 <= x < doodle_side and 0 <= y < doodle_side) { continue }
      if not is_allowed[next] or reached.has(next) { continue }
      reached.add(next)
      waiting.push(next)
    }
  }

  reached
}

test "the wand traces all of the patch that's on the paper, and adds no more than specks" (
  seed: u64,
) {
  var rng = random.new(seed)
  is_dark = doodle(edit rng)
  width = narrowest + rng.below([100, 400, 3000][rng.below(3)])
  size = F64(width) / F64(doodle_side)

  // The picture may hang over any edge of the paper.
  paper = Paper { width: max(500, width * 3 / 4), height: max(500, width * 3 / 4) }
  offsets = [0, -rng.below(width / 2), paper.width - width + rng.below(width / 2)]
  spread = Placing { left: offsets[rng.below(3)], top: offsets[rng.below(3)], width }
  middles = List.filled_by(is_dark.size, i => {
    spread.corner() + (Vector { x: F64(i % doodle_side), y: F64(i / doodle_side) } + 0.5) * size
  })

  on_paper =
    List.filled_by(middles.size, i => Int(i)).filter(i => paper.nearest(middles[i]) == middles[i])
  start = on_paper[rng.below(on_paper.size)]
  is_alike = List.filled_by(middles.size, i => {
    is_dark[i] == is_dark[start] and paper.nearest(middles[i]) == middles[i]
  })

  patch = reached_from(start, is_alike)
  bitmap = bitmap_of(doodle_side, (x, y) => is_dark[y * doodle_side + x])
  figure = trace_at(middles[start], bitmap, spread, paper, Settings {})?.figure

  // A pixel that's this far from the patch's border isn't in a speck, or within any error of it.
  margin = (15.0 / size).ceil().to_int_clamped() + 1
  for _ in 0..100 {
    i = on_paper[rng.below(on_paper.size)]
    (x, y) = (i % doodle_side, i / doodle_side)
    is_deep = every row in y - margin..=y + margin {
      every column in x - margin..=x + margin {
        (0 <= column < doodle_side and patch.has(row * doodle_side + column)) == patch.has(i)
      }
    }

    is_inked = figure?.covers(middles[i].nearest_point()) else false
    expect is_inked == patch.has(i) or not is_deep
    if patch.has(i) and figure is some(traced) {
      expect is_inked or traced.distance_to(middles[i]) < size + 10.0
    }
  }
}
