import test_tabs { BrowserTab, css, role }
import ../helpers { block }
import ../rules/ink { blue, red }
import ../steps { click_at, drag_along, hold_along, lies_at, open_with, saved, stack }

with test_tabs

fn click_each(tab: BrowserTab, places: [(Int, Int)]) {
  for (x, y) in places { click_at(tab, x, y) }
}

test "a freehand line becomes a shape in the chosen ink, though it overshoots" {
  tab = open_with([])
  expect tab.is_visible("0 stencils")
  tab.click("Freehand")
  tab.click("Blue")
  drag_along(tab, [(20, 50), (52, 50), (150, 50), (150, 120), (50, 120), (50, 52), (51, 10)])
  expect stack(tab) == ["Blue 1 1"] and saved(tab).shapes[0].ink == blue
  expect lies_at(saved(tab).shapes[0].figure, 50, 50, 150, 120)
}

test "an oval stays on the paper, and Shift makes it a circle" {
  tab = open_with([])
  tab.click("Oval")
  drag_along(tab, [(100, 100), (-10, 40)])
  tab.key_down("shift")
  drag_along(tab, [(200, 100), (300, 140)])
  expect lies_at(saved(tab).shapes[0].figure, 0, 40, 100, 100)
  expect lies_at(saved(tab).shapes[1].figure, 200, 100, 240, 140)
}

test "points close on the first, and a point that's clicked twice counts once" {
  tab = open_with([])
  tab.click("Points")
  tab.click("Sharp corners")
  click_each(tab, [(50, 50), (150, 50), (150, 50)])
  expect tab.is_disabled("Close the line")
  click_each(tab, [(100, 120), (51, 51)])
  figure = saved(tab).shapes[0].figure
  expect figure.rings[0].size == 3 and lies_at(figure, 50, 50, 150, 120)
}

test "a line that crosses itself, or goes round nothing, makes no shape" {
  tab = open_with([])
  tab.click("Points")
  click_each(tab, [(50, 50), (150, 120), (150, 50), (50, 140)])
  tab.click("Close the line")
  expect tab.is_visible("That line crosses itself. Undo a point or two, and go on.")
  tab.click("Freehand")
  click_at(tab, 50, 50)
  expect tab.count(css(".toast"), showing: "That doesn't go round anything.") == 1
  expect stack(tab).is_empty()
}

test "a center is traced inside its shape, and needs approval" {
  tab = open_with([("Seal", red, block(50, 50, 100, 100))])
  tab.click("Seal")
  tab.click("Trace a center")
  tab.click("Oval")
  for (from, to) in [((200, 80), (240, 120)), ((120, 80), (170, 120)), ((10, 10), (190, 190))] {
    drag_along(tab, [from, to])
    expect tab.count(role(:dialog)) == 0
  }

  expect tab.is_visible("A center has to lie wholly within the ink of Seal.")
  drag_along(tab, [(80, 80), (120, 120)])
  expect saved(tab).shapes[0].figure == block(50, 50, 100, 100)
  tab.click("The artist approves")
  expect tab.is_visible("Loose center in Seal") and stack(tab) == ["Seal 1"]
  expect tab.attribute("Move", "aria-pressed") == "true"
}

test "a line of points can be had back after its center is refused" {
  tab = open_with([("Seal", red, block(50, 50, 100, 100))])
  for button in ["Seal", "Trace a center", "Points", "Sharp corners"] { tab.click(button) }
  click_each(tab, [(70, 70), (120, 70), (120, 120), (40, 120)])
  tab.click("Close the line")
  expect tab.is_visible("A center has to lie wholly within the ink of Seal.")
  for button in ["Bring back the last line", "Undo", "Close the line", "The artist approves"] {
    tab.click(button)
  }

  expect saved(tab).shapes[0].figure.centers().map(center => center.size) == [3]
}
