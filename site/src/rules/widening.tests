import ../helpers { at, figure_of, line, rectangle_mm, slotted }
import ./weak_spots { fragile_strips }

fn first_widened(figure: Figure, strip: Strip = 30) -> Figure? {
  widened(figure, fragile_strips(figure, strip)[0], strip)
}

test "a tongue is widened, and the far corners stay where they were" (strip: Strip) {
  eased = first_widened(slotted(1, 45), strip: strip) else panic("there's room")
  expect fragile_strips(eased, strip).is_empty()
  expect eased.rings[0].has(at(70, 70)) and eased.rings[0].has(at(10, 70))
  expect not eased.covers(at(30, 30)) and eased.covers(at(37, 30))
}

test "a sharp wedge is made blunter" {
  wedge = figure_of([line([(0, 0), (27, 0), (30, 40), (33, 0), (60, 0), (60, 60), (0, 60)])])
  expect fragile_strips(first_widened(wedge) else panic("there's room"), 30).is_empty()
}

test "only the strip that was asked about is widened" {
  pieces = figure_of([
    rectangle_mm(0, 0, 20, 50), rectangle_mm(22, 0, 30, 50), rectangle_mm(54, 0, 20, 50),
  ])
  eased = first_widened(pieces) else panic("there's room")
  expect fragile_strips(eased, 30).size == 1
}

test "a strip between two hairlines can't be widened" {
  hairlines = figure_of([rectangle_mm(10, 10, 1, 50), rectangle_mm(12, 10, 1, 50)])
  expect first_widened(hairlines, strip: 60) is none
}
