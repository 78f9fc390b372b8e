import math { pi }
import test_tabs { BrowserTab, becomes_true, css, open_tab, role }
import ../geometry/path
import ../geometry/point { Vector }
import ../helpers {
  block_mm, block_tenths, bmp, checkerboard, circle_of_dots, shore, stripes, with_second_coats,
}
import ../rules/ink { blue, ochre, red }
import ../steps {
  add_picture, click_at, coated, enter, listed_steps, open_drawing, open_elsewhere, open_with,
  order_in, saved, stack,
}

with test_tabs

const button = "Use fewer stencils…"
const no_saving = "No saving was found. No allowed stack takes fewer stencils."
const too_late = "The drawing has changed since that offer, so nothing was restacked."
const pairs = css(".swaps li")

fn expect_offer(tab: BrowserTab, now: Int, then: Int) {
  tab.click(button)
  expect becomes_true(5s, () => tab.count(role(:dialog)) == 1)
  expect tab.texts(css(".counts")) == [
    "It takes {now} stencils now, and would take {then}. That's the fewest that any allowed stack takes.",
  ]
}

fn expect_no_saving(tab: BrowserTab) {
  before = saved(tab)
  expect not tab.is_visible(no_saving)
  tab.click(button)
  expect becomes_true(5s, () => tab.is_visible(no_saving))
  expect tab.count(role(:dialog)) == 0 and saved(tab) == before
}

fn names(tab: BrowserTab) -> List<Text> { saved(tab).shapes.map(shape => shape.name) }

test "ten stripes go onto two stencils, in one step for Undo" {
  tab = open_drawing(stripes(200))
  expect_offer(tab, 10, 2)
  expect tab.texts(pairs)
    == [2, 4, 6, 8].map(n => "Stripe {n} comes on top of Stripe {n + 1}").list()
  expect saved(tab) == stripes(200)
  tab.click("Accept")
  expect tab.count(role(:dialog)) == 0 and tab.is_visible("2 stencils")
  after = stack(tab)
  expect after == [10, 8, 6, 4, 2, 9, 7, 5, 3, 1].map(n => "Stripe {n} {2 - n % 2}").list()

  tab.click("Undo")
  expect saved(tab) == stripes(200) and tab.is_visible("10 stencils") and tab.is_disabled("Undo")
  tab.click("Redo")
  tab.reload()
  expect tab.is_visible("2 stencils") and stack(tab) == after
  expect_no_saving(tab)
}

test "the patterns and the printing order follow an offer that's accepted" {
  tab = open_drawing(shore(block_tenths(2498, 1000, 8, 1000)))
  expect_offer(tab, 3, 2)
  tab.click("Accept")
  tab.click("Printing order")
  expect listed_steps(tab)
    == ["1 Ice through 1 (Ice) Black through 2 (Line)", "2 Blue through 1 (Sea)"]
  tab.click("Cutting patterns")
  expect tab.is_visible("2 openings") and tab.count(css(".stencil-card")) == 3
}

test "the offer shows the print as it would be, and marks where a pair that swaps meets" {
  drawing = shore(block_tenths(2498, 1000, 8, 1000))
  tab = open_drawing(drawing)
  expect_offer(tab, 3, 2)
  expect tab.texts(pairs) == ["Sea comes on top of Line"]
  for place, layer in [0, 2, 1] {
    expect tab.attribute(css(".preview .inked:nth-of-type({place + 1})"), "d")
      == path.of_figure(drawing.shapes[layer].figure)
  }

  marks = tab.attribute(css(".seams"), "d") else ""
  expect Set.of(marks.split('M').list()[1..].map(mark => Text(mark))).size == 4
  for mark in ["250 100L250 200", "250 200L249.8 200", "249.8 200L249.8 100", "249.8 100L250 100"] {
    expect marks.contains("M{mark}")
  }

  tab.click("Mark where they meet")
  expect tab.count(css(".seams")) == 0 and tab.count(css(".preview .inked")) == 3
}

test "stripes that overlap by 1.1 mm are only offered once the seam is as wide" {
  tab = open_drawing(stripes(211))
  expect_no_saving(tab)
  expect tab.is_disabled("Undo")
  tab.click("Stripe 2")
  expect tab.texts(css(".neighbors li")) == ["Stripe 3 lies on top", "Stripe 1 lies under"]
  enter(tab, "Seam", "1.1")
  expect tab.is_visible("10 stencils")
  expect_offer(tab, 10, 2)
}

test "a shape keeps its place in the offer, after a trip through a file too" {
  tab = open_drawing(stripes(200))
  for control in ["Stripe 2", "Keep its place", "Save to a file"] { tab.click(control) }
  other = open_elsewhere(tab.downloads()[0].body)
  for each_tab in [tab, other] {
    expect_offer(each_tab, 10, 3)
    each_tab.click("Accept")
    expect saved(each_tab).shapes.map(shape => shape.id).filter(id => id <= 3) == [1, 2, 3]
  }

  expect saved(other) == saved(tab)
}

test "an offer counts stencils and not steps, and leaves a second coat on" {
  var drawing = stripes(200)
  drawing.apply(:add(Shape("Star", ochre, block_mm(350, 30, 30, 30))))
  tab = open_drawing(with_second_coats(drawing, ["Star"]))
  expect tab.is_visible("10 stencils") and order_in(tab).size == 11
  expect_offer(tab, 10, 2)
  tab.click("Accept")
  expect tab.texts(coated) == ["Star"] and tab.is_visible("2 stencils")
  expect order_in(tab).size == 3 and order_in(tab)[2] == "1 Second coat Ochre through 6 (Star)"
}

fn open_row() -> BrowserTab {
  open_with([
    ("A", red, block_mm(100, 100, 60, 60)),
    ("B", blue, block_mm(140, 100, 60, 60)),
    ("C", red, block_mm(150, 100, 110, 60)),
    ("D", red, block_mm(240, 100, 60, 60)),
  ])
}

test "an offer that's cancelled, or overtaken by another tab, changes nothing" {
  (tab, other) = (open_row(), open_tab("/"))
  before = saved(tab)
  expect_offer(tab, 4, 3)
  expect tab.count(pairs) == 0 and tab.attribute(css(".seams"), "d") == ""
  tab.click("Cancel")
  expect_offer(tab, 4, 3)
  tab.press("escape")
  expect saved(tab) == before and tab.is_disabled("Undo") and tab.count(role(:dialog)) == 0

  expect_offer(tab, 4, 3)
  other.click("D")
  enter(other, "From the left", "250")
  moved = saved(other)
  tab.click("Accept")
  expect tab.is_visible(too_late) and saved(tab) == moved and names(tab) == ["A", "B", "C", "D"]

  other.click("Undo")
  expect_offer(tab, 4, 3)
  tab.click("Accept")
  expect tab.is_visible("3 stencils") and names(tab).filter(name => name != "D") == ["A", "B", "C"]
}

test "an offer lapses even if the change is taken back, or is the same offer in another tab" {
  (tab, other) = (open_row(), open_tab("/"))
  expect_offer(tab, 4, 3)
  expect_offer(other, 4, 3)
  other.click("Accept")
  if each(false, true) { other.click("Undo") }
  before = saved(other)
  tab.click("Accept")
  expect tab.is_visible(too_late) and saved(tab) == before and tab.is_disabled("Undo")
}

test "keys don't reach the drawing behind an offer" {
  tab = open_row()
  tab.click("D")
  tab.press("right")
  before = saved(tab)
  expect_offer(tab, 4, 3)
  for key in ["right", "d", "delete", "ctrl+z"] {
    tab.press(key)
    expect saved(tab) == before
  }
}

test "the button waits while there's a draft" {
  tab = open_row()
  for control in ["D", "Reshape or turn"] { tab.click(control) }
  expect tab.is_disabled(button)
  tab.click("Discard")
  expect tab.is_enabled(button)
}

test "a checkerboard's offer is for four stencils, and fits a phone" {
  set_time_limit(2m)
  tab = open_drawing(checkerboard())
  tab.resize(360, 740)
  expect_offer(tab, 48, 4)
  expect not tab.overflows_horizontally(css("dialog"))
  tab.click("Accept")
  expect tab.is_visible("4 stencils")
}

// The feathers go from 186° to 354°, clockwise from the right, round the middle of the body.
const middle = Vector { x: 210.0, y: 190.0 }

fn owl() -> List<u8> {
  bmp(840, 600, (x, y) => {
    way = Vector { x: F64(x) + 0.5, y: F64(y) + 0.5 } / 2.0 - middle
    if Vector { x: way.x / 45.0, y: way.y / 60.0 }.length() <= 1.0 { return [42, 35, 33] }
    feather = ((way.y.atan2(way.x) * 180.0 / pi + 174.0) / 12.0).floor()
    if way.length() > 150.0 or not (0.0 <= feather < 14.0) { return [250, 250, 250] }
    if feather.to_int_clamped(0, 13) % 2 == 0 { [42, 58, 196] } else { [98, 128, 62] }
  })
}

test "a fan of feathers that the wand traced takes three stencils with its body" {
  set_time_limit(3m)
  tab = open_with([])
  add_picture(tab, owl())
  tab.click("Wand")
  for feather in 0..14 {
    place = (middle + Vector { x: 110.0 }.turned(192.0 + 12.0 * F64(feather))).nearest_point()
    click_at(tab, place.x, place.y)
  }

  click_at(tab, 210, 190)
  expect_offer(tab, 15, 3)
  tab.click("Accept")
  expect tab.is_visible("3 stencils")
}

test "the help explains the offer, the seam and the switch" {
  tab = open_row()
  for control in ["How it works", "Using fewer stencils"] { tab.click(control) }
  expect tab.texts(css("details[open] strong")) == ["side by side", "Seam", "Keep its place"]
}

test "when the search can't try everything, the page doesn't say that there's no better stack" {
  set_time_limit(2m)
  var drawing = circle_of_dots()
  drawing.limits.brush = 600
  tab = open_drawing(drawing)
  tab.click(button)
  expect becomes_true(5s, () => tab.count(role(:dialog)) == 1)
  expect tab.texts(css(".counts")) == [
    "It takes 19 stencils now, and would take 15. That's the best that was found, and there may be a better stack.",
  ]
  tab.click("Accept")
  tab.reload()
  expect tab.is_visible("15 stencils")
  tab.click(button)
  expect becomes_true(
    5s,
    () => tab.is_visible("No saving was found, though not every stack could be tried."),
  )
}
