import ../geometry/point { Point }
import ../helpers { at, block_mm, figure_of, frame, line, rectangle_mm }
import ./weak_spots { weaknesses }

fn first_bridged(figure: Figure, strip: Strip = 30) -> Figure? {
  ways_to_bridge(figure, figure.centers()[0], strip).first()
}

fn square_mm(figure: Figure) -> Int { figure.rings.sum(line => twice_area(line)) / 200 }

test "two bridges hold a center, and take just their own area from the opening" {
  tied = first_bridged(frame(0, 0)) else panic("there's room")
  expect weaknesses(tied, 30).is_empty()
  expect tied.rings.size == 2 and tied.bounds() == frame(0, 0).bounds()
  expect not tied.covers(at(30, 30))

  // Each bridge is 20 mm long and 3.4 mm wide.
  expect square_mm(tied) == 60 * 60 - 20 * 20 - 2 * 68
}

test "a square center can be bridged from side to side, or from top to bottom" {
  ways = ways_to_bridge(frame(0, 0), frame(0, 0).centers()[0], 30)
  expect ways.size == 2 and ways[0] != ways[1]
  expect ways.all(way => weaknesses(way, 30).is_empty())
}

test "a center near one edge gets one short bridge, and no long one" {
  figure = figure_of([rectangle_mm(0, 0, 200, 200), rectangle_mm(5, 90, 20, 20)])
  expect square_mm(first_bridged(figure) else panic("there's room")) == square_mm(figure) - 17
}

test "a center that's narrower than a bridge can only be filled in" {
  figure = figure_of([rectangle_mm(0, 0, 60, 60), rectangle_mm(20, 20, 2, 2)])
  expect first_bridged(figure) is none
  expect filled(figure, figure.centers()[0]) == block_mm(0, 0, 60, 60)
}

test "a bridge that would cover a whole center doesn't turn it into an opening" {
  figure = figure_of([rectangle_mm(40, 40, 158, 158), line([(72, 104), (112, 83), (71, 98)])])
  ways = ways_to_bridge(figure, figure.centers()[0], 69)
  expect not ways.is_empty() and ways.all(way => not way.covers(at(80, 97)))
}

test "filling in a center takes the openings inside it too" {
  figure = figure_of([
    rectangle_mm(0, 0, 60, 60), rectangle_mm(10, 10, 40, 40), rectangle_mm(20, 20, 9, 9),
  ])
  expect filled(figure, figure.centers()[0]) == block_mm(0, 0, 60, 60)
}

type Reach = Int where 0 <= it <= 100

fn star(x: F64, least: F64, reaches: [Reach]) -> Ring {
  List.filled_by(reaches.size, i => {
    arm = Vector { x: least + F64(reaches[i]) }.turned(360.0 * F64(i) / F64(reaches.size))
    (Vector { x, y: 1500.0 } + arm).nearest_point()
  })
}

test "bridges free a figure of its centers, and never add ink" (
  outer: [Reach; 12],
  left: [Reach; 7],
  right: [Reach; 7],
  strip: Strip,
) {
  figure =
    figure_of([star(1500.0, 900.0, outer), star(1100.0, 200.0, left), star(1900.0, 200.0, right)])
  once = first_bridged(figure, strip: strip) else panic("there's room for one")
  twice = first_bridged(once, strip: strip) else panic("there's room for the other")
  expect twice.centers().is_empty()
  expect fragile_strips(twice, strip).size <= fragile_strips(figure, strip).size
  expect square_mm(figure) * 8 / 10 < square_mm(twice) < square_mm(figure)
  expect not twice.covers(Point { x: 1100, y: 1500 })
    and not twice.covers(Point { x: 1900, y: 1500 })
}
