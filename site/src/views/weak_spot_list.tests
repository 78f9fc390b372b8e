import test_tabs { css, open_tab, role }
import ../geometry/path
import ../helpers { block_mm, drawing_with, figure_of, frame, rectangle_mm, slotted }
import ../rules/ink { green, red }
import ../steps { enter, open_drawing, open_with, saved }

with test_tabs

test "each weak spot is listed with its size, and follows the limit" {
  tab = open_with([("Comb", red, slotted(2, 40)), ("Ring", red, frame(100, 10))])
  expect tab.texts(css(".weak-spot")) == [
    "A Fragile strip in Comb A strip 2.0 mm wide may tear. Widen…",
    "B Loose center in Ring A piece of 20 × 20 mm would fall out. Bridge… Fill in…",
  ]

  expect tab.attribute(css(".worktable .loose"), "d") == path.of_rings(frame(100, 10).centers())
  enter(tab, "Fragile strip", "1.5")
  expect tab.texts(css(".weak-spot strong")) == ["Loose center in Ring"]
}

test "an outline stays as it is unless the artist approves" {
  tab = open_with([("Ring", red, frame(10, 10))])
  tab.click("Bridge A")
  expect tab.texts(css("figcaption")) == ["As it is 1 weak spot", "As proposed 0 weak spots"]
  tab.click("Leave it as it is")
  tab.click("Fill in A")
  tab.press("escape")

  // A hasty Enter lands on the safe answer.
  tab.click("Fill in A")
  tab.press("enter")
  tab.click("Fill in A")
  tab.reload()
  expect saved(tab).shapes[0].figure == frame(10, 10)
}

test "the outline that's approved is the one that was shown, and can be taken back" {
  tab = open_with([("Ring", red, frame(10, 10))])
  proposed = css("[aria-label='As proposed'] .inked")
  tab.click("Bridge A")
  first = tab.attribute(proposed, "d")
  tab.click("Another way (1 of 2)")
  second = tab.attribute(proposed, "d")
  expect tab.attribute(css("[aria-label='As proposed'] .outline"), "d") == second
  expect tab.attribute(css("[aria-label='As it is'] .inked"), "d") == path.of_figure(frame(10, 10))
  tab.click("The artist approves")
  expect first != second and tab.attribute(css(".worktable .inked"), "d") == second
  expect tab.is_visible("No loose centers or fragile strips.")

  tab.click("Ring")
  expect tab.texts(css(".revisions")) == ["Bridges added. Take back the last"]
  tab.click("Take back the last")
  tab.click("The artist approves")
  expect saved(tab).shapes[0].figure == frame(10, 10) and tab.count(css(".revisions")) == 0
}

test "an approval lapses if another tab moves the shape first" {
  tab = open_with([("Ring", red, frame(10, 10))])
  tab.click("Fill in A")
  other = open_tab("/")
  other.click("Ring")
  enter(other, "From the left", "50")
  tab.click("The artist approves")
  expect tab.is_visible("The shape has changed in the meantime, so nothing was done.")
  expect saved(tab).shapes[0].figure == frame(50, 10)
}

test "when two tabs ask about one outline, only the first yes counts" {
  first = open_with([("Ring", red, frame(10, 10))])
  second = open_tab("/")
  first.click("Fill in A")
  second.click("Bridge A")
  first.click("The artist approves")
  second.click("The artist approves")
  expect second.is_visible("The shape has changed in the meantime, so nothing was done.")
  expect saved(second).shapes[0].figure == block_mm(10, 10, 60, 60)
  expect saved(second).shapes[0].revisions.size == 1
}

test "an approval keeps what another tab has done to the other shapes" {
  tab = open_with([("Ring", red, frame(10, 10)), ("Sun", red, block_mm(200, 10, 40, 40))])
  tab.click("Fill in A")
  other = open_tab("/")
  other.click("Sun")
  enter(other, "From the left", "250")
  tab.click("The artist approves")
  expect saved(tab).shapes.map(shape => shape.figure)
    == [block_mm(10, 10, 60, 60), block_mm(250, 10, 40, 40)]
}

test "keys don't reach the drawing while the artist is being asked" {
  tab = open_with([("Ring", red, frame(10, 10))])
  tab.click("Ring")
  enter(tab, "From the left", "50")
  before = saved(tab)
  tab.click("Fill in A")
  for key in ["right", "d", "ctrl+z", "delete"] {
    tab.press(key)
    expect saved(tab) == before
  }
}

test "a center that's too small to bridge says so, and can be filled in" {
  tab = open_with([
    ("Dot", red, figure_of([rectangle_mm(0, 0, 60, 60), rectangle_mm(20, 20, 2, 2)])),
  ])
  tab.click("Bridge A")
  expect tab.has_text(css(".toast"), "No bridge fits there.") and tab.count(role(:dialog)) == 0
  tab.click("Fill in A")
  tab.click("The artist approves")
  expect saved(tab).shapes[0].figure == block_mm(0, 0, 60, 60)
}

test "a strip that there's no room to widen says so, and selects its shape" {
  reeds = figure_of([rectangle_mm(100, 100, 1, 50), rectangle_mm(102, 100, 1, 50)])
  var drawing = drawing_with([("Reeds", green, reeds)])
  drawing.limits.strip = 60
  tab = open_drawing(drawing)
  tab.click("Widen A")
  expect tab.is_visible("There's no room to do that. You can reshape the outline by hand.")
  expect tab.value("Name of the shape") == "Reeds"
  expect tab.count(role(:dialog)) == 0 and tab.is_disabled("Undo")
}

test "every weak spot in the sample can be mended" {
  tab = open_tab("/")
  expect tab.count(css(".weak-spot")) == 3
  for remedy in ["Bridge A", "Bridge A", "Widen A"] {
    tab.click(remedy)
    tab.click("The artist approves")
  }

  expect tab.is_visible("No loose centers or fragile strips.")
}
