import test_tabs { css, open_tab, role }
import ../helpers { bay, bay_first_step, bay_second_step, block_mm, frame }
import ../rules/ink { Ink, red }
import ../steps {
  choose_file, coated, enter, open_drawing, open_elsewhere, open_stored, open_with, order_in, saved,
  stack,
}

with test_tabs

test "a drawing that's saved to a file opens elsewhere, with what was approved" {
  tab = open_with([("Ring", red, frame(10, 10))])
  tab.click("Bridge A")
  tab.click("The artist approves")
  tab.click("Save to a file")
  file = tab.downloads()[0]
  expect file.name == "Untitled print.json"
  expect saved(open_elsewhere(file.body)) == saved(tab)
}

test "a file that isn't a drawing changes nothing" {
  tab = open_with([("Seal", red, block_mm(10, 10, 40, 40))])
  for (name, text) in [
    ("a.json", `{"name": "something else"}`),
    ("b.json", "not JSON"),
    ("c.json", `{}`),
  ] {
    choose_file(tab, name, text)
    expect tab.is_visible("{name} isn't a drawing that this page saved.")
  }

  expect tab.count(role(:dialog)) == 0 and stack(tab) == ["Seal 1"]
}

test "a file is opened if it has a list of shapes, whatever else it has or lacks" {
  has = [each(false, true), each(false, true), each(false, true), each(false, true)]
  tab = open_with([("Seal", red, block_mm(10, 10, 40, 40))])
  parts: List<Text> = [`"shapes":[]`, `"title":"Notes"`, `"paper":{}`, `"limits":{}`]
  text = "\{{List.filled_by(4, i => i).filter(i => has[i]).map(i => parts[i]).join(",")}}"
  choose_file(tab, "a.json", text)
  expect tab.is_visible("Replace the drawing that's open?") == has[0]
  expect tab.is_visible("a.json isn't a drawing that this page saved.") != has[0]
}

test "a new drawing asks first, keeps the limits, drops any draft, and can be undone" {
  tab = open_with([("Seal", red, block_mm(10, 10, 40, 40))])
  enter(tab, "Brush margin", "22")
  tab.click("Seal")
  tab.click("Reshape or turn")
  tab.click("New drawing")
  tab.press("escape")
  expect saved(tab).shapes.size == 1
  tab.click("New drawing")
  tab.click("Replace it")
  expect stack(tab).is_empty() and tab.value("Brush margin") == "22.0"
  tab.click("Undo")
  expect stack(tab) == ["Seal 1"]
}

test "a new drawing asks before it drops a draft, even of the sample" {
  tab = open_tab("/")
  for button in ["Sun", "Reshape or turn", "Larger", "New drawing"] { tab.click(button) }
  expect tab.is_visible("Replace the drawing that's open?")
  tab.press("escape")
  expect tab.is_visible("The draft is 88 × 88 mm.")
}

test "the browser asks before the page is left with a draft, or with changes that weren't saved" {
  tab = open_tab("/")
  for button in ["Sun", "Reshape or turn", "Larger"] { tab.click(button) }
  tab.reload()
  expect tab.browser_messages() == ["Leave site?"]
  tab.set_storage_full(true)
  for button in ["Sun", "Delete"] { tab.click(button) }
  tab.reload()
  expect tab.browser_messages() == ["Leave site?", "Leave site?"]
}

test "the browser doesn't ask once a draft has been approved and saved" {
  tab = open_tab("/")
  for button in ["Sun", "Reshape or turn", "Larger", "Ask the artist…", "The artist approves"] {
    tab.click(button)
  }

  tab.reload()
  expect tab.browser_messages().is_empty()
}

test "each way of opening another drawing asks first, and then opens it" {
  tab = open_with([("Seal", red, block_mm(10, 10, 40, 40))])
  way = each("new", "sample", "file")
  match way {
    "new" => tab.click("New drawing")
    "sample" => for button in ["How it works", "Open the sample"] { tab.click(button) }
    else => choose_file(tab, "loon.json", json.encode(sample.loon_at_sunrise()))
  }

  expect saved(tab).shapes.size == 1
  tab.click("Replace it")
  expect saved(tab).shapes.size == if way == "new" { 0 } else { 25 }
}

test "the untouched sample is put away without a question, and can be had back" {
  tab = open_tab("/")
  tab.click("New drawing")
  expect stack(tab).is_empty()
  tab.click("How it works")
  tab.click("Open the sample")
  expect stack(tab).size == 25
}

test "a title that's being typed outlasts a reload, and is one step for Undo" {
  tab = open_with([])
  enter(tab, "Title of the print", "Seal")
  enter(tab, "Title of the print", "Seal at noon")
  tab.click("Undo")
  expect tab.value("Title of the print") == "Seal"
  tab.type("Title of the print", "Seal at noon")
  tab.reload()
  expect tab.value("Title of the print") == "Seal at noon" and tab.browser_messages().is_empty()
}

test "whatever is being typed is kept just as if it were entered, however the page is left" {
  set_time_limit(3m)
  field =
    each("Title of the print", "Name of the shape", "From the left", "Brush margin", "Paper width")
  is_closed = each(false, true)
  tab = open_with([("Seal", red, block_mm(10, 10, 40, 40))])
  before = saved(tab)
  tab.click("Seal")
  enter(tab, field, "55")
  entered = saved(tab)
  tab.click("Undo")
  expect entered != before and saved(tab) == before

  tab.type(field, "55")
  if is_closed { tab.close() } else { tab.reload() }
  expect saved(open_tab("/")) == entered
}

test "the browser asks before the page is left with typing that can't be saved" {
  tab = open_with([])
  tab.set_storage_full(true)
  tab.type("Title of the print", "Seal at noon")
  tab.reload()
  expect tab.browser_messages() == ["Leave site?"]
}

// The rest is about keeping second coats, and drawings from before there were any.
const with_mist: List<Text> = [
  bay_first_step,
  bay_second_step,
  "1 Second coat Ice through 3 (Mist)",
]

// The bay, as the page saved it before there were second coats.
fn older_bay() -> Text {
  shapes = bay().shapes.map(shape => {
    corners = shape.figure.rings[0].map(point => "\{\"x\":{point.x},\"y\":{point.y}}").join(",")
    Ink { name, red: r, green: g, blue: b } = shape.ink
    "\{\"id\":{shape.id},\"name\":\"{shape.name}\","
      + "\"ink\":\{\"name\":\"{name}\",\"red\":{r},\"green\":{g},\"blue\":{b}},"
      + "\"figure\":\{\"rings\":[[{corners}]]},\"revisions\":[],\"keeps_place\":false}"
  })

  `{"title":"","limits":{"strip":30,"brush":150,"has_one_ink_each":false,"seam":10},`
    + `"paper":{"width":4200,"height":3000},"shapes":[`
    + shapes.join(",")
    + `],"next_id":6}`
}

test "an older drawing has no second coats, and giving it one changes nothing that's cut" {
  tab = open_stored(older_bay())
  expect saved(open_elsewhere(older_bay())) == bay()
  expect tab.count(coated) == 0 and order_in(tab) == [bay_first_step, bay_second_step]
  for control in ["Cutting patterns", "All patterns", "Layout", "Mist", "Second coat"] {
    tab.click(control)
  }

  expect tab.texts(coated) == ["Mist"] and order_in(tab) == with_mist
  expect tab.texts(css(".stencil-row hgroup")) == ["2 stencils The fewest for this stack."]
  for control in ["Cutting patterns", "All patterns"] { tab.click(control) }
  files = tab.downloads().map(file => (file.name, file.text()))
  expect files.size == 6 and files[..3] == files[3..]
}

test "a second coat is undone, redone, kept in the browser and a file, and goes with its shape" {
  tab = open_drawing(bay())
  for control in ["Mist", "Second coat", "Undo"] { tab.click(control) }
  expect not tab.is_checked("Second coat") and order_in(tab) == [bay_first_step, bay_second_step]
  tab.click("Redo")
  expect order_in(tab) == with_mist
  tab.reload()
  expect order_in(tab) == with_mist
  tab.click("Save to a file")
  expect order_in(open_elsewhere(tab.downloads()[0].body)) == with_mist

  for control in ["Mist", "Delete"] { tab.click(control) }
  expect order_in(tab) == ["1 Blue through 1 (Sea) Ice through 2 (Cloud)", bay_second_step]
}
