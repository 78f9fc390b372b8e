import test_tabs { BrowserTab, css, role, wait }
import ../helpers { block_mm, figure_of, frame, rectangle_mm }
import ../rules/ink { black, blue, red }
import ../steps { coated, drag_along, enter, open_with, paper, saved, stack }

with test_tabs

fn open_crowd() -> BrowserTab {
  open_with([
    ("Under", blue, block_mm(110, 110, 10, 10)),
    ("Seal", red, block_mm(100, 100, 40, 30)),
    ("Pup", red, block_mm(142, 100, 10, 10)),
    ("Floe", blue, block_mm(80, 80, 14, 12)),
    ("Far", blue, block_mm(300, 200, 10, 10)),
  ])
}

test "the inspector says why a shape is kept from each neighbor" {
  tab = open_crowd()
  tab.click("Seal")
  expect tab.is_visible("Red, 40 × 30 mm, on stencil 2")
  expect tab.texts(css(".neighbors li"))
    == ["Floe 10.0 mm, in the brush's reach", "Pup 2.0 mm, a fragile strip", "Under lies under"]

  tab.click("Go to Under")
  expect tab.texts(css(".neighbors li")) == ["Seal lies on top"]
}

test "a shape can be renamed, placed, restacked, copied and deleted" {
  tab = open_with([
    ("Seal", red, block_mm(10, 10, 40, 30)),
    ("Floe", blue, block_mm(100, 10, 40, 30)),
  ])
  tab.click("Seal")
  enter(tab, "Name of the shape", "Walrus")
  enter(tab, "Name of the shape", "  ")
  enter(tab, "From the left", "90")
  enter(tab, "From the top", "20.5")
  expect saved(tab).shapes[0].figure == block_mm(90, 20, 40, 30).slid(0, 5)
  tab.click("Put on top")
  tab.click("Duplicate")
  expect stack(tab) == ["Walrus copy 1 3", "Walrus 2", "Floe 1"]
  tab.click("Put underneath")
  expect stack(tab) == ["Walrus 3", "Floe 2", "Walrus copy 1 1"]
  tab.click("Delete")
  expect stack(tab) == ["Walrus 2", "Floe 1"]
}

test "what's typed about a shape is kept when a finger picks another, or the bare paper" {
  tab = open_with([
    ("Seal", red, block_mm(10, 10, 40, 30)),
    ("Floe", blue, block_mm(100, 10, 40, 30)),
  ])
  tab.click("Seal")
  for (field, text, x) in [("Name of the shape", "Walrus", 120.0), ("From the top", "90", 300.0)] {
    tab.type(field, text)
    tab.finger_down(paper, x, 20.0)
    wait(100ms)
    tab.finger_up()
  }

  expect saved(tab).shapes.map(shape => (shape.name, shape.figure))
    == [("Walrus", block_mm(10, 10, 40, 30)), ("Floe", block_mm(100, 90, 40, 30))]
  expect not tab.is_visible("Name of the shape")
}

test "whatever is typed is kept, whichever tool a finger then uses on the paper" {
  set_time_limit(3m)
  tab = open_with([("Seal", red, block_mm(10, 10, 40, 30))])
  tool = each("Move", "Freehand", "Oval")
  for field in ["From the left", "From the top", "Brush margin", "Name of the shape"] {
    tab.click("Seal")
    tab.click(tool)
    tab.type(field, "20")
    tab.finger_down(paper, 200.0, 200.0)
    wait(100ms)
    for (x, y) in [(260.0, 200.0), (260.0, 250.0)] { tab.finger_move(paper, x, y) }
    tab.finger_up()
  }

  (seal, limits) = (saved(tab).shapes[0], saved(tab).limits)
  expect (seal.name, seal.figure, limits.brush) == ("20", block_mm(20, 20, 40, 30), 200)
}

test "shapes share a stencil once they have the same ink, even a mixed one" {
  tab = open_with([
    ("Seal", red, block_mm(10, 10, 40, 30)),
    ("Floe", blue, block_mm(60, 10, 40, 30)),
  ])
  tab.click("Seal")
  tab.click("Mix an ink")
  expect tab.is_disabled("Use this ink")
  tab.type("Name of the ink", "Lichen")
  tab.type("Color", "#99aa33")
  tab.click("Use this ink")
  expect tab.is_visible("2 stencils")
  tab.click("Floe")
  tab.click("Lichen")
  expect tab.is_visible("1 stencil") and saved(tab).shapes[1].ink.hex() == "#99aa33"
}

test "the limits decide what shares a stencil" {
  tab = open_with([
    ("Seal", red, block_mm(10, 10, 40, 30)),
    ("Floe", blue, block_mm(58, 10, 40, 30)),
  ])
  enter(tab, "Brush margin", "8")
  expect tab.is_visible("2 stencils")
  enter(tab, "Brush margin", "7.9")
  expect tab.is_visible("1 stencil")
  tab.click("Only one ink on each stencil")
  expect tab.is_visible("2 stencils")
  tab.click("Only one ink on each stencil")
  enter(tab, "Fragile strip", "8")
  expect tab.is_visible("2 stencils")
}

test "a length that's out of range is turned down, with the reason" {
  tab = open_crowd()
  enter(tab, "Paper width", "200")
  expect tab.is_visible("Paper width has to be from 310 to 1200 mm.")
  expect tab.value("Paper width") == "420.0"
  enter(tab, "Fragile strip", "0")
  expect tab.value("Fragile strip") == "3.0" and tab.is_disabled("Undo")
  enter(tab, "Paper height", "210")
  expect saved(tab).paper.height == 2100
}

test "the seam is from 0 to 5 mm, is kept and undone, and changes no stencil" {
  tab = open_crowd()
  before = stack(tab)
  expect tab.value("Seam") == "1.0"
  enter(tab, "Seam", "5.1")
  expect tab.is_visible("Seam has to be from 0 to 5 mm.") and tab.is_disabled("Undo")
  for seam in ["5", "0"] { enter(tab, "Seam", seam) }
  expect saved(tab).limits.seam == 0
  tab.click("Undo")
  tab.reload()
  expect tab.value("Seam") == "5.0" and stack(tab) == before
}

const pinned = css(".shape-row:has(.pin) .name")

test "a shape that keeps its place is marked, can still be restacked, and passes that to a copy" {
  tab = open_crowd()
  before = stack(tab)
  tab.click("Seal")
  expect not tab.is_checked("Keep its place") and tab.count(pinned) == 0
  tab.click("Keep its place")
  expect tab.texts(pinned) == ["Seal"] and stack(tab) == before
  tab.click("Duplicate")
  expect tab.texts(pinned) == ["Seal copy 1", "Seal"] and tab.is_checked("Keep its place")
  tab.click("Undo")
  expect stack(tab) == before
  tab.click("Undo")
  expect tab.count(pinned) == 0
  tab.click("Redo")
  tab.reload()
  expect tab.texts(pinned) == ["Seal"]

  tab.click("Move Seal")
  for key in ["down", "enter"] { tab.press(key) }
  expect saved(tab).shapes[0].name == "Seal" and tab.texts(pinned) == ["Seal"]
}

test "a shape with a second coat is marked, passes that to a copy, and doesn't need the artist" {
  tab = open_crowd()
  before = stack(tab)
  tab.click("Seal")
  expect not tab.is_checked("Second coat") and tab.count(coated) == 0
  tab.click("Second coat")
  expect tab.texts(coated) == ["Seal"] and stack(tab) == before and tab.count(role(:dialog)) == 0
  tab.click("Duplicate")
  expect tab.texts(coated) == ["Seal copy 1", "Seal"] and tab.is_checked("Second coat")
  tab.click("Second coat")
  expect tab.texts(coated) == ["Seal"]
  for _ in 0..2 { tab.click("Undo") }
  expect stack(tab) == before and tab.texts(coated) == ["Seal"]
  tab.click("Undo")
  expect tab.count(coated) == 0
  tab.click("Redo")
  tab.reload()
  expect tab.texts(coated) == ["Seal"]
}

test "each of a shape's switches has its own mark, and its own words for a screen reader" {
  tab = open_crowd()
  tab.click("Seal")
  for (control, marks, words) in [
    ("Second coat", (0, 1), "Gets a second coat"),
    ("Keep its place", (1, 1), "Keeps its place, and gets a second coat"),
    ("Second coat", (1, 0), "Keeps its place"),
  ] {
    tab.click(control)
    expect (tab.count(pinned), tab.count(coated)) == marks
    expect tab.attribute("Seal", "aria-description") == words
  }
}

test "a copy has both switches but no approvals, and the next shape that's traced has neither" {
  tab = open_with([("Ring", red, frame(355, 200))])
  for control in ["Fill in A", "The artist approves", "Ring", "Keep its place", "Second coat"] {
    tab.click(control)
  }

  expect tab.is_visible("Approved by the artist")
  tab.click("Duplicate")
  expect tab.value("Name of the shape") == "Ring copy 1"
  expect saved(tab).shapes[1].figure == block_mm(360, 210, 60, 60)
  expect tab.is_checked("Keep its place") and tab.is_checked("Second coat")
  expect not tab.is_visible("Approved by the artist")

  tab.click("Oval")
  drag_along(tab, [(50, 50), (150, 100)])
  expect tab.value("Name of the shape") == "Black 1"
  expect not tab.is_checked("Keep its place") and not tab.is_checked("Second coat")
}

test "the inspector says which neighbors are side by side, by the seam that's set" {
  tab = open_with([
    ("Touching", blue, block_mm(80, 100, 20, 30)),
    ("Patch", red, block_mm(110, 110, 10, 10)),
    ("Seal", red, block_mm(100, 100, 40, 30)),
    ("Over", blue, block_mm(139, 100, 20, 30).slid(-1, 0)),
    ("Near", red, block_mm(100, 132, 10, 10)),
  ])

  tab.click("Seal")
  below: List<Text> = ["Patch lies under, side by side", "Touching lies under, side by side"]
  expect tab.texts(css(".neighbors li"))
    == ["Near 2.0 mm, a fragile strip", "Over lies on top"] + below
  enter(tab, "Seam", "1.1")
  tab.click("Keep its place")
  expect tab.texts(css(".neighbors li"))
    == ["Near 2.0 mm, a fragile strip", "Over lies on top, side by side"] + below
}

test "a shape that fills a center is side by side only once the seam reaches its corners" {
  tab = open_with([
    ("Rim", black, figure_of([rectangle_mm(100, 100, 100, 100), rectangle_mm(120, 120, 60, 60)])),
    ("Pool", blue, block_mm(119, 119, 62, 62)),
  ])

  tab.click("Pool")
  for (seam, ending) in [("1", ""), ("1.4", ""), ("1.5", ", side by side")] {
    enter(tab, "Seam", seam)
    expect tab.texts(css(".neighbors li")) == ["Rim lies under{ending}"]
  }
}
