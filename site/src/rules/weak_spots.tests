import ../helpers { block, figure_of, frame, line, slotted, square }

fn widths(figure: Figure, strip: Strip = 30) -> List<Text> {
  fragile_strips(figure, strip).map(narrows => (narrowest(narrows).width() / 10.0).to_fixed(1))
}

test "a thin opening leaves the sheet strong" {
  expect weaknesses(block(10, 10, 100, 1), 30).is_empty()
  expect weaknesses(figure_of([line([(0, 0), (100, 1), (0, 2)])]), 30).is_empty()
}

test "each center is loose" {
  expect weaknesses(frame(0, 0), 30) is [:loose_center(_)]
  face = figure_of([square(0, 0, 60, 30), square(10, 10, 10, 10), square(21, 10, 10, 10)])
  expect weaknesses(face, 30) is [:loose_center(_), :loose_center(_)]
}

test "a tongue is fragile unless it's wider than the limit, or only a nick" {
  expect widths(slotted(2, 40)) == ["2.0"]
  expect widths(slotted(3, 40)) == ["3.0"]
  expect widths(slotted(3, 40), strip: 29).is_empty()
  expect widths(slotted(2, 4)).is_empty()
  expect widths(slotted(2, 6)) == ["2.0"]
}

test "a sharp wedge of sheet is fragile, and a blunt one isn't" {
  for (half, count) in [(3, 1), (20, 0)] {
    corners = [(0, 0), (30 - half, 0), (30, 40), (30 + half, 0), (60, 0), (60, 60), (0, 60)]
    expect fragile_strips(figure_of([line(corners)]), 30).size == count
  }
}

test "a center that hangs by a narrow neck is found" {
  inside = [(0, 0), (29, 10), (10, 20), (10, 50), (50, 50), (50, 20), (30, 10), (60, 0)]
  expect widths(figure_of([line(inside + [(60, 60), (0, 60)])])) == ["1.0"]
}

test "strips in different places are told apart" {
  pieces = figure_of([square(0, 0, 20, 50), square(22, 0, 20, 50), square(43, 0, 20, 50)])
  expect widths(pieces).sorted() == ["1.0", "2.0"]
}
