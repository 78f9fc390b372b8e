import test_tabs { BrowserTab, css }
import ../helpers { block }
import ../rules/ink { red }
import ../steps { drag_along, lies_at, open_with, saved }

with test_tabs

fn open_draft() -> BrowserTab {
  tab = open_with([("Seal", red, block(100, 100, 80, 40))])
  tab.click("Seal")
  tab.click("Reshape or turn")
  tab
}

test "a draft changes the shape only when it's approved" {
  tab = open_draft()
  expect tab.is_disabled("Ask the artist…")
  tab.type("Turn by", "90")
  tab.click("Turn right")
  tab.type("Resize by", "50")
  tab.click("Larger")
  expect tab.is_visible("The draft is 60 × 120 mm.")
  tab.click("Ask the artist…")
  tab.click("Leave it as it is")
  expect saved(tab).shapes[0].figure == block(100, 100, 80, 40)
  tab.click("Ask the artist…")
  tab.click("The artist approves")
  expect saved(tab).shapes[0].figure.bounds() == block(110, 60, 60, 120).bounds()
  expect tab.texts(css(".revisions")) == ["Reshaped by hand. Take back the last"]
}

test "a draft that's discarded leaves nothing behind" {
  tab = open_draft()
  tab.click("Smaller")
  tab.click("Discard")
  tab.click("Reshape or turn")
  expect tab.is_visible("The draft is 80 × 40 mm.") and tab.is_disabled("Undo")
}

test "an edge can be pulled out, but not through the other side" {
  tab = open_draft()
  drag_along(tab, [(140, 100), (140, 190)])
  expect tab.is_visible("The draft crosses itself, so it can't be cut.")
  expect tab.is_disabled("Ask the artist…")
  drag_along(tab, [(140, 190), (140, 70)])
  tab.click("Ask the artist…")
  tab.click("The artist approves")
  expect lies_at(saved(tab).shapes[0].figure, 100, 70, 180, 140)
}

test "the artist is shown the whole of an edge that has been pulled" {
  tab = open_draft()
  drag_along(tab, [(140, 100), (140, 60)])
  tab.click("Ask the artist…")
  for caption in ["As it is", "As proposed"] {
    view_box = tab.attribute(css("[aria-label='{caption}']"), "viewBox") else ""
    [left, top, width, height] = view_box.words().list().filter_map(word => word.to_float())
      else panic("a viewBox has four numbers")
    expect left < 100.0 and left + width > 180.0 and top < 60.0 and top + height > 100.0
  }
}
