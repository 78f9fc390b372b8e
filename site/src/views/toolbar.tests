import test_tabs { BrowserTab, css, role }
import ../helpers { at, block_mm }
import ../rules/ink { blue, red }
import ../steps { click_at, drag_along, hold_along, lies_at, open_with, saved, stack }

with test_tabs

fn click_each(tab: BrowserTab, places: [(Int, Int)]) {
  for (x, y) in places { click_at(tab, x, y) }
}

test "a freehand line becomes a shape in the chosen ink, though it overshoots" {
  tab = open_with([])
  expect tab.is_visible("0 stencils")
  tab.click("Freehand")
  tab.click("Blue")
  drag_along(tab, [(30, 50), (52, 50), (150, 50), (150, 120), (50, 120), (50, 52), (51, 25)])
  expect stack(tab) == ["Blue 1 1"] and saved(tab).shapes[0].ink == blue
  expect lies_at(saved(tab).shapes[0].figure, 50, 50, 150, 120)
}

test "an oval stays on the paper, and Shift makes it a circle" {
  tab = open_with([])
  tab.click("Oval")
  drag_along(tab, [(100, 100), (-10, 40)])
  tab.key_down("shift")
  drag_along(tab, [(200, 100), (300, 140)])
  expect lies_at(saved(tab).shapes[0].figure, 0, 40, 100, 100)
  expect lies_at(saved(tab).shapes[1].figure, 200, 100, 240, 140)
}

test "points close on the first, and a point that's clicked twice counts once" {
  tab = open_with([])
  tab.click("Points")
  tab.click("Sharp corners")
  click_each(tab, [(50, 50), (150, 50), (150, 50)])
  expect tab.is_disabled("Close the line")
  click_each(tab, [(100, 120), (51, 51)])
  figure = saved(tab).shapes[0].figure
  expect figure.rings[0].size == 3 and lies_at(figure, 50, 50, 150, 120)
}

test "a line that crosses itself, or goes round nothing, makes no shape" {
  tab = open_with([])
  tab.click("Points")
  click_each(tab, [(50, 50), (150, 120), (150, 50), (50, 140)])
  tab.click("Close the line")
  expect tab.is_visible("That line crosses itself. Undo a point or two, and go on.")
  tab.click("Freehand")
  click_at(tab, 50, 50)
  expect tab.count(css(".toast"), showing: "That doesn't go round anything.") == 1
  expect stack(tab).is_empty()
}

test "a center is traced inside its shape, and needs approval" {
  tab = open_with([("Seal", red, block_mm(50, 50, 100, 100))])
  tab.click("Seal")
  tab.click("Trace a center")
  tab.click("Oval")
  for (from, to) in [((200, 80), (240, 120)), ((120, 80), (170, 120)), ((10, 10), (190, 190))] {
    drag_along(tab, [from, to])
    expect tab.count(role(:dialog)) == 0
  }

  expect tab.is_visible("A center has to lie wholly within the ink of Seal.")
  drag_along(tab, [(80, 80), (120, 120)])
  expect saved(tab).shapes[0].figure == block_mm(50, 50, 100, 100)
  tab.click("The artist approves")
  expect tab.is_visible("Loose center in Seal") and stack(tab) == ["Seal 1"]
  expect tab.attribute("Move", "aria-pressed") == "true"
}

test "a line of points can be had back after its center is refused" {
  tab = open_with([("Seal", red, block_mm(50, 50, 100, 100))])
  for button in ["Seal", "Trace a center", "Points", "Sharp corners"] { tab.click(button) }
  click_each(tab, [(70, 70), (120, 70), (120, 120), (40, 120)])
  tab.click("Close the line")
  expect tab.is_visible("A center has to lie wholly within the ink of Seal.")
  for button in ["Bring back the last line", "Undo", "Close the line", "The artist approves"] {
    tab.click(button)
  }

  expect saved(tab).shapes[0].figure.centers().map(center => center.size) == [3]
}

const crosses_itself = "That line crosses itself. Trace each loop on its own. ×"

test "a fish that's drawn as a figure 8 is refused, as a shape or as a center" {
  is_center = each(false, true)
  tab = open_with(if is_center { [("Sea", blue, block_mm(50, 50, 300, 200))] } else { [] })
  before = saved(tab)
  for button in if is_center { ["Sea", "Trace a center"] } else { ["Move", "Freehand"] } {
    tab.click(button)
  }

  drag_along(tab, [(100, 150), (150, 110), (250, 190), (250, 110), (150, 190), (100, 150)])
  expect tab.texts(css(".toast")) == [crosses_itself] and tab.count(role(:dialog)) == 0
  expect saved(tab) == before and tab.is_disabled("Undo")
}

// Goes round a square of 100 mm, and round a smaller one at its corner.
fn trace_with_loop(side: Int) -> BrowserTab {
  tab = open_with([])
  tab.click("Freehand")
  (left, bottom) = (100 - side, 200 + side)
  drag_along(tab, [
    (100, 100),
    (200, 100),
    (200, 200),
    (left, 200),
    (left, bottom),
    (100, bottom),
    (100, 100),
  ])
  tab
}

test "a loop of 4% is dropped without a word, and the rest is kept whole" {
  tab = trace_with_loop(20)
  [shape] = saved(tab).shapes else panic("there's one shape")
  expect lies_at(shape.figure, 100, 100, 200, 200) and tab.count(css(".toast")) == 0
  expect [at(102, 102), at(198, 102), at(198, 198), at(102, 198)].all(
    corner => shape.figure.covers(corner)
  )
}

test "a loop of 9% has the line refused" {
  tab = trace_with_loop(30)
  expect tab.texts(css(".toast")) == [crosses_itself] and stack(tab).is_empty()
}

test "a tail counts as a loop, though it's only closed by letting go" {
  tab = open_with([])
  tab.click("Freehand")
  drag_along(tab, [(20, 50), (52, 50), (150, 50), (150, 120), (50, 120), (50, 52), (51, 10)])
  expect tab.texts(css(".toast")) == [crosses_itself] and stack(tab).is_empty()
}
