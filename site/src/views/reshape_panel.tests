import random
import test_tabs { BrowserTab, css, open_tab }
import ../helpers { block_mm, figure_of, line }
import ../rules/ink { blue, red }
import ../steps { drag_along, enter, lies_at, open_with, saved }

with test_tabs

fn open_draft() -> BrowserTab {
  tab = open_with([("Seal", red, block_mm(100, 100, 80, 40))])
  tab.click("Seal")
  tab.click("Reshape or turn")
  tab
}

test "a draft changes the shape only when it's approved" {
  tab = open_draft()
  expect tab.is_disabled("Ask the artist…")
  tab.type("Turn by", "90")
  tab.click("Turn right")
  tab.type("Resize by", "50")
  tab.click("Larger")
  expect tab.is_visible("The draft is 60 × 120 mm.")
  tab.click("Ask the artist…")
  tab.click("Leave it as it is")
  expect saved(tab).shapes[0].figure == block_mm(100, 100, 80, 40)
  tab.click("Ask the artist…")
  tab.click("The artist approves")
  expect saved(tab).shapes[0].figure.bounds() == block_mm(110, 60, 60, 120).bounds()
  expect tab.texts(css(".revisions")) == ["Reshaped by hand. Take back the last"]
}

test "a draft that's discarded leaves nothing behind" {
  tab = open_draft()
  tab.click("Smaller")
  tab.click("Discard")
  tab.click("Reshape or turn")
  expect tab.is_visible("The draft is 80 × 40 mm.") and tab.is_disabled("Undo")
}

test "a draft that wouldn't fit isn't made larger, and can still be flipped" {
  tab = open_with([("Fin", blue, figure_of([line([(100, 100), (400, 100), (100, 200)])]))])
  for control in ["Fin", "Reshape or turn"] { tab.click(control) }
  tab.type("Resize by", "50")
  tab.click("Larger")
  expect tab.is_visible("The shape wouldn't fit on the paper.")
  expect tab.is_visible("The draft is 300 × 100 mm.") and tab.is_disabled("Ask the artist…")
  tab.click("Flip left to right")
  approve(tab)
  expect saved(tab).shapes[0].figure.rings.flatten().sorted_by(point => (point.x, point.y))
    == line([(100, 100), (400, 100), (400, 200)])
}

test "an edge can be pulled out, but not through the other side" {
  tab = open_draft()
  drag_along(tab, [(140, 100), (140, 190)])
  expect tab.is_visible("The draft crosses itself, so it can't be cut.")
  expect tab.is_disabled("Ask the artist…")
  drag_along(tab, [(140, 190), (140, 70)])
  tab.click("Ask the artist…")
  tab.click("The artist approves")
  expect lies_at(saved(tab).shapes[0].figure, 100, 70, 180, 140)
}

test "the artist is shown the whole of an edge that has been pulled" {
  tab = open_draft()
  drag_along(tab, [(140, 100), (140, 60)])
  tab.click("Ask the artist…")
  for caption in ["As it is", "As proposed"] {
    view_box = tab.attribute(css("[aria-label='{caption}']"), "viewBox") else ""
    [left, top, width, height] = view_box.words().list().filter_map(word => word.to_float())
      else panic("a viewBox has four numbers")
    expect left < 100.0 and left + width > 180.0 and top < 60.0 and top + height > 100.0
  }
}

const off_the_paper = "The draft doesn't fit on the paper, so the artist can't be asked yet."
const too_late = "The shape has changed in the meantime, so nothing was done."

// The left, top, right and bottom of the draft as it's drawn, in millimeters on the paper.
fn draft_box(tab: BrowserTab) -> List<Int> {
  (sheet, draft) = (tab.bounding_box(css(".worktable .paper")), tab.bounding_box(css(".draft")))
  (left, top) = (draft.x - sheet.x, draft.y - sheet.y)
  [left, top, left + draft.width, top + draft.height].map(
    pixels => (pixels * 300.0 / sheet.height).round().to_int_clamped()
  )
}

fn press_on_cutting_screen(tab: BrowserTab, button: Str) {
  for each in ["Cutting patterns", button, "Layout"] { tab.click(each) }
}

// Moves Seal 50 mm right, makes its draft half as large again, and undoes the move.
fn open_slid_draft(left: Int) -> BrowserTab {
  tab = open_with([("Seal", red, block_mm(left, 100, 80, 40))])
  tab.click("Seal")
  enter(tab, "From the left", "{left + 50}")
  tab.click("Reshape or turn")
  tab.type("Resize by", "50")
  tab.click("Larger")
  press_on_cutting_screen(tab, "Undo")
  tab
}

fn open_other_tab() -> BrowserTab {
  other = open_tab("/")
  other.click("Seal")
  other
}

fn approve(tab: BrowserTab) {
  for button in ["Ask the artist…", "The artist approves"] { tab.click(button) }
}

test "a draft slides with its shape, and is shown to the artist and approved there" {
  tab = open_slid_draft(100)
  expect draft_box(tab) == [80, 90, 200, 150]
  tab.click("Ask the artist…")
  expect tab.attribute(css("[aria-label='As proposed'] .outline"), "d")
    == "M80 90L200 90L200 150L80 150Z"
  tab.click("The artist approves")
  expect saved(tab).shapes[0].figure == block_mm(80, 90, 120, 60)
}

test "a draft that slides off the paper is kept whole, and waits until it fits" {
  tab = open_slid_draft(0)
  expect draft_box(tab) == [-20, 90, 100, 150]
  expect tab.is_visible(off_the_paper) and tab.is_disabled("Ask the artist…")
  expect saved(tab).shapes[0].figure == block_mm(0, 100, 80, 40)
  press_on_cutting_screen(tab, "Redo")
  expect draft_box(tab) == [30, 90, 150, 150] and not tab.is_visible(off_the_paper)
  approve(tab)
  expect saved(tab).shapes[0].figure == block_mm(30, 90, 120, 60)
}

test "a yes does nothing if the shape moves while the artist is asked, who can be asked again" {
  tab = open_slid_draft(100)
  tab.click("Ask the artist…")
  enter(open_other_tab(), "From the top", "200")
  tab.click("The artist approves")
  expect tab.is_visible(too_late) and saved(tab).shapes[0].figure == block_mm(100, 200, 80, 40)
  approve(tab)
  expect saved(tab).shapes[0].figure == block_mm(80, 190, 120, 60)
}

test "a yes does nothing if the shape has gone, or has another outline" {
  tab = open_slid_draft(100)
  other = open_other_tab()
  if each(false, true) {
    other.click("Delete")
  } else {
    for button in ["Reshape or turn", "Smaller"] { other.click(button) }
    approve(other)
  }

  before = saved(tab)
  approve(tab)
  expect tab.is_visible(too_late) and saved(tab) == before
}

test "whatever moves, a draft keeps its place round its shape, and can be approved if it fits" {
  set_time_limit(3m)
  var rng = random.new(each(0..5))
  (tab, other) = (open_slid_draft(100), open_other_tab())
  var left = 100, top = 100, paper_width = 420, is_larger = true

  for _ in 0..10 {
    // Each edge of the draft comes to lie over the paper's, just on it, or well within it.
    match rng.below(4) {
      0 => {
        left = [0, 19, 20, 100, paper_width - 100, paper_width - 99][rng.below(6)]
        enter(other, "From the left", "{left}")
      }
      1 => {
        top = [0, 9, 10, 130, 250, 251][rng.below(6)]
        enter(other, "From the top", "{top}")
      }
      2 => {
        paper_width = max(200, left + [80, 99, 100, 200][rng.below(4)])
        enter(other, "Paper width", "{paper_width}")
      }
      else => {
        tab.click(if is_larger { "Undo" } else { "Redo" })
        is_larger = not is_larger
      }
    }

    (across, down) = if is_larger { (20, 10) } else { (0, 0) }
    box = [left - across, top - down, left + 80 + across, top + 40 + down]
    fits = box[0] >= 0 and box[1] >= 0 and box[2] <= paper_width and box[3] <= 300
    expect draft_box(tab) == box and tab.is_visible(off_the_paper) != fits
    expect tab.is_enabled("Ask the artist…") == (fits and is_larger)
    expect saved(tab).shapes[0].figure == block_mm(left, top, 80, 40)
  }

  if not is_larger { tab.click("Redo") }
  for field in ["From the left", "From the top"] { enter(other, field, "70") }
  approve(tab)
  expect saved(tab).shapes[0].figure == block_mm(50, 60, 120, 60)
}

test "bending a draft that's off the paper trims none of it, and can bring it back on" {
  tab = open_slid_draft(15)
  drag_along(tab, [(115, 90), (135, 80)])
  expect draft_box(tab) == [-5, 80, 135, 150] and tab.is_visible(off_the_paper)
  for y in [90, 150] { drag_along(tab, [(-5, y), (10, y)]) }
  approve(tab)
  expect lies_at(saved(tab).shapes[0].figure, 10, 80, 135, 150)
}

test "a draft that's off the paper is resized about its own middle" {
  tab = open_slid_draft(15)
  tab.type("Resize by", "100")
  tab.click("Smaller")
  approve(tab)
  expect saved(tab).shapes[0].figure == block_mm(25, 105, 60, 30)
}
