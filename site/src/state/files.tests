import test_tabs { css, open_tab, role }
import ../helpers { block_mm, frame }
import ../rules/ink { red }
import ../steps { enter, open_with, saved, stack }

with test_tabs

const chooser = css(".top-bar input[type=file]")

test "a drawing that's saved to a file opens elsewhere, with what was approved" {
  tab = open_with([("Ring", red, frame(10, 10))])
  tab.click("Bridge A")
  tab.click("The artist approves")
  tab.click("Save to a file")
  file = tab.downloads()[0]
  expect file.name == "Untitled print.json"

  other = open_tab("/", browser: "phone")
  other.add_file(file.name, "application/json", file.body)
  other.type(chooser, file.name)
  expect saved(other) == saved(tab)
}

test "a file that isn't a drawing changes nothing" {
  tab = open_with([("Seal", red, block_mm(10, 10, 40, 40))])
  for (name, text) in [
    ("a.json", `{"name": "something else"}`),
    ("b.json", "not JSON"),
    ("c.json", `{}`),
  ] {
    tab.add_file(name, "application/json", text.bytes)
    tab.type(chooser, name)
    expect tab.is_visible("{name} isn't a drawing that this page saved.")
  }

  expect tab.count(role(:dialog)) == 0 and stack(tab) == ["Seal 1"]
}

test "a file is opened if it has a list of shapes, whatever else it has or lacks" {
  has = [each(false, true), each(false, true), each(false, true), each(false, true)]
  tab = open_with([("Seal", red, block_mm(10, 10, 40, 40))])
  parts: List<Text> = [`"shapes":[]`, `"title":"Notes"`, `"paper":{}`, `"limits":{}`]
  text = "\{{List.filled_by(4, i => i).filter(i => has[i]).map(i => parts[i]).join(",")}}"
  tab.add_file("a.json", "application/json", text.bytes)
  tab.type(chooser, "a.json")
  expect tab.is_visible("Replace the drawing that's open?") == has[0]
  expect tab.is_visible("a.json isn't a drawing that this page saved.") != has[0]
}

test "a new drawing asks first, keeps the limits, drops any draft, and can be undone" {
  tab = open_with([("Seal", red, block_mm(10, 10, 40, 40))])
  enter(tab, "Brush margin", "22")
  tab.click("Seal")
  tab.click("Reshape or turn")
  tab.click("New drawing")
  tab.press("escape")
  expect saved(tab).shapes.size == 1
  tab.click("New drawing")
  tab.click("Replace it")
  expect stack(tab).is_empty() and tab.value("Brush margin") == "22.0"
  tab.click("Undo")
  expect stack(tab) == ["Seal 1"]
}

test "a new drawing asks before it drops a draft, even of the sample" {
  tab = open_tab("/")
  for button in ["Sun", "Reshape or turn", "Larger", "New drawing"] { tab.click(button) }
  expect tab.is_visible("Replace the drawing that's open?")
  tab.press("escape")
  expect tab.is_visible("The draft is 88 × 88 mm.")
}

test "the browser asks before the page is left with a draft, or with changes that weren't saved" {
  tab = open_tab("/")
  for button in ["Sun", "Reshape or turn", "Larger"] { tab.click(button) }
  tab.reload()
  expect tab.browser_messages() == ["Leave site?"]
  tab.set_storage_full(true)
  for button in ["Sun", "Delete"] { tab.click(button) }
  tab.reload()
  expect tab.browser_messages() == ["Leave site?", "Leave site?"]
}

test "the browser doesn't ask once a draft has been approved and saved" {
  tab = open_tab("/")
  for button in ["Sun", "Reshape or turn", "Larger", "Ask the artist…", "The artist approves"] {
    tab.click(button)
  }

  tab.reload()
  expect tab.browser_messages().is_empty()
}

test "each way of opening another drawing asks first, and then opens it" {
  tab = open_with([("Seal", red, block_mm(10, 10, 40, 40))])
  tab.add_file("loon.json", "application/json", json.encode(sample.loon_at_sunrise()).bytes)
  way = each("new", "sample", "file")
  match way {
    "new" => tab.click("New drawing")
    "sample" => for button in ["How it works", "Open the sample"] { tab.click(button) }
    else => tab.type(chooser, "loon.json")
  }

  expect saved(tab).shapes.size == 1
  tab.click("Replace it")
  expect saved(tab).shapes.size == if way == "new" { 0 } else { 25 }
}

test "the untouched sample is put away without a question, and can be had back" {
  tab = open_tab("/")
  tab.click("New drawing")
  expect stack(tab).is_empty()
  tab.click("How it works")
  tab.click("Open the sample")
  expect stack(tab).size == 25
}

test "a title that's being typed outlasts a reload, and is one step for Undo" {
  tab = open_with([])
  enter(tab, "Title of the print", "Seal")
  enter(tab, "Title of the print", "Seal at noon")
  tab.click("Undo")
  expect tab.value("Title of the print") == "Seal"
  tab.type("Title of the print", "Seal at noon")
  tab.reload()
  expect tab.value("Title of the print") == "Seal at noon" and tab.browser_messages().is_empty()
}

test "whatever is being typed is kept just as if it were entered, however the page is left" {
  set_time_limit(3m)
  field =
    each("Title of the print", "Name of the shape", "From the left", "Brush margin", "Paper width")
  is_closed = each(false, true)
  tab = open_with([("Seal", red, block_mm(10, 10, 40, 40))])
  before = saved(tab)
  tab.click("Seal")
  enter(tab, field, "55")
  entered = saved(tab)
  tab.click("Undo")
  expect entered != before and saved(tab) == before

  tab.type(field, "55")
  if is_closed { tab.close() } else { tab.reload() }
  expect saved(open_tab("/")) == entered
}

test "the browser asks before the page is left with typing that can't be saved" {
  tab = open_with([])
  tab.set_storage_full(true)
  tab.type("Title of the print", "Seal at noon")
  tab.reload()
  expect tab.browser_messages() == ["Leave site?"]
}
