import test_tabs { BrowserTab, css }
import ../geometry/bounds { Bounds }
import ../helpers { block_mm, scan }
import ../rules/ink { blue, red }
import ../steps {
  add_picture, click_at, drag_along, hold_along, lies_at, open_with, paper, saved, stack,
}

with test_tabs

fn open_pair() -> BrowserTab {
  open_with([("Seal", red, block_mm(50, 50, 40, 40)), ("Floe", blue, block_mm(200, 50, 40, 40))])
}

test "a shape that's dragged near another ink is measured, and gets its own stencil" {
  tab = open_pair()
  expect stack(tab) == ["Floe 1", "Seal 1"]
  hold_along(tab, [(70, 70), (170, 70)])
  expect tab.texts(css(".measure-text")) == ["10.0"]
  expect tab.attribute(css(".shape[transform]"), "transform") == "translate(100 0)"
  tab.pointer_up()
  expect lies_at(saved(tab).shapes[0].figure, 150, 50, 190, 90)
  expect tab.is_visible("2 stencils")
  tab.click("Undo")
  expect tab.is_visible("1 stencil") and tab.is_disabled("Undo")
}

test "a click picks the top shape and moves nothing, and the bare paper picks none" {
  tab = open_with([
    ("Low", red, block_mm(50, 50, 90, 90)),
    ("High", blue, block_mm(60, 60, 20, 20)),
  ])
  click_at(tab, 70, 70)
  expect tab.texts(css(".shape-row[aria-pressed=true]")) == ["High 2"] and tab.is_disabled("Undo")
  click_at(tab, 300, 200)
  expect tab.count(css(".shape-row[aria-pressed=true]")) == 0
}

test "a drag stops at the edge of the paper" {
  tab = open_pair()
  drag_along(tab, [(85, 70), (0, 70)])
  expect lies_at(saved(tab).shapes[0].figure, 0, 50, 40, 90)
}

test "a touch that's interrupted, or that becomes a pinch, moves nothing" {
  tab = open_pair()
  tab.finger_down(paper, 70.0, 70.0)
  tab.finger_move(paper, 120.0, 120.0)
  tab.cancel_touch()
  tab.finger_down(paper, 70.0, 70.0)
  tab.finger_move(paper, 120.0, 120.0)
  tab.finger_down(paper, 200.0, 200.0, finger: 2)
  tab.finger_move(paper, 300.0, 250.0, finger: 2)
  tab.finger_up(finger: 2)
  tab.finger_up()
  expect tab.is_disabled("Undo")
  expect tab.bounding_box(css(".worktable .paper")).width > tab.bounding_box(paper).width
}

test "a drag is measured on the paper when the table is zoomed in" {
  tab = open_with([("Seal", red, block_mm(190, 130, 40, 40))])
  tab.click("Zoom in")
  drag_along(tab, [(210, 150), (310, 150)])
  expect lies_at(saved(tab).shapes[0].figure, 240, 130, 280, 170)
}

fn inks_from_the_bottom(tab: BrowserTab) -> List<Text> {
  [1, 2].map(n => tab.attribute(css("g.shape:nth-of-type({n}) .inked"), "fill") else "")
}

test "putting a shape on top puts its stencil last" {
  tab = open_with([
    ("Low", red, block_mm(50, 50, 90, 90)),
    ("High", blue, block_mm(60, 60, 20, 20)),
  ])
  expect inks_from_the_bottom(tab) == ["#c43a2aff", "#2a5c96ff"]
  tab.click("Move Low")
  tab.press("up")
  tab.press("enter")
  expect stack(tab) == ["Low 2", "High 1"]
  expect inks_from_the_bottom(tab) == ["#2a5c96ff", "#c43a2aff"]
}

fn press_each(tab: BrowserTab, keys: Str) {
  for key in keys.words() { tab.press(key) }
}

test "a shape can be traced with the keyboard alone" {
  tab = open_with([])
  tab.press("p")
  tab.press_in("Sharp corners", "space")
  for _ in 0..10 {
    if not tab.is_focused("Crosshair") { tab.press("tab") }
  }

  // The crosshair starts in the middle of the paper, and goes 5 mm at a time, or 0.5 with Shift.
  press_each(tab, "enter right right enter down shift+down enter c")
  expect saved(tab).shapes[0].figure.bounds()
    == Bounds { left: 2100, top: 1500, right: 2200, bottom: 1555 }
}

test "each tool does the same with the crosshair as with a mouse" {
  set_time_limit(3m)
  tool = each("Move", "Freehand", "Points", "Oval", "Wand", "Reshape or turn")
  drawings = [false, true].map(uses_keys => {
    tab = open_with([("Seal", red, block_mm(210, 120, 60, 60))])
    if tool == "Wand" { add_picture(tab, scan()) }
    for button in ["Seal", tool] { tab.click(button) }
    if uses_keys {
      tab.focus("Crosshair")
      press_each(tab, match tool {
        "Points" => "enter left left left left enter down down down down enter c"
        "Wand" => "left left left left enter"
        else => "enter left left left left down down down down enter"
      })
    } else if tool == "Points" {
      for (x, y) in [(210, 150), (190, 150), (190, 170)] { click_at(tab, x, y) }
      tab.press("c")
    } else if tool == "Wand" {
      click_at(tab, 190, 150)
    } else {
      drag_along(tab, [(210, 150), (190, 150), (190, 170)])
    }

    if tab.is_visible("Ask the artist…") {
      for button in ["Ask the artist…", "The artist approves"] { tab.click(button) }
    }

    drawing = saved(tab)
    tab.close()
    drawing.shapes.map(shape => shape.figure.bounds())
  })

  expect drawings[0] != [block_mm(210, 120, 60, 60).bounds()]
    and drawings[0].size == drawings[1].size
  for i, a in drawings[0] {
    b = drawings[1][i]
    errors = [a.left - b.left, a.top - b.top, a.right - b.right, a.bottom - b.bottom]
    expect errors.all(error => error.abs() <= 7)
  }
}

test "the table follows the crosshair when it's zoomed in, and the arrows nudge no shape" {
  tab = open_pair()
  for button in ["Seal", "Zoom in"] { tab.click(button) }
  tab.focus("Crosshair")

  // At twice the size, each press goes 2.5 mm, so this ends 85 mm from the left.
  for _ in 0..50 { tab.press("left") }
  (table, cross) = (tab.bounding_box(paper), tab.bounding_box(css(".crosshair")))
  middle = cross.x + cross.width / 2.0
  sheet = tab.bounding_box(css(".worktable .paper"))
  expect table.x < middle and middle.is_near(sheet.x + sheet.width * 85.0 / 420.0, 1.0)
  expect tab.is_disabled("Undo")
}

test "a mouse that takes over from the crosshair still drags" {
  tab = open_pair()
  tab.focus("Crosshair")
  drag_along(tab, [(70, 70), (100, 70)])
  expect lies_at(saved(tab).shapes[0].figure, 80, 50, 120, 90)
}
