import test_tabs { css, open_tab }
import ./helpers { circle_of_dots }
import ./steps { enter, listed_steps, open_drawing }

with test_tabs

test "a first visit opens the sample, sorted onto four stencils" {
  tab = open_tab("/")
  expect tab.value("Title of the print") == "Loon at Sunrise"
  expect tab.count(css(".worktable .inked")) == 25
  expect tab.count(css(".stencil-card .inked")) == 25
  expect tab.is_visible("4 stencils") and tab.is_visible("The fewest for this stack.")
}

test "the example in README.md runs as it's shown" {
  set_time_limit(2m)
  tab = open_tab("/")
  (center, strip) = ("Loose center in Loon", "Fragile strip in Loon")
  expect tab.texts(css(".weak-spot strong")) == [center, center, strip]
  expect tab.is_visible("4 stencils") and tab.is_visible("A strip 0.6 mm wide may tear.")
  for (remedy, question, left) in [
    ("Bridge A", "Add bridges to Loon?", "AB"),
    ("Bridge A", "Add bridges to Loon?", "A"),
    ("Widen A", "Widen a strip in Loon?", ""),
  ] {
    tab.click(remedy)
    expect tab.is_visible(question)
    tab.click("The artist approves")
    expect tab.texts(css(".weak-spot .letter")).join("") == left
  }

  expect tab.is_visible("No loose centers or fragile strips.")
  tab.click("Cutting patterns")
  for text in ["It takes a sheet of 480 × 360 mm.", "7 openings", "Print 30 pages"] {
    expect tab.is_visible(text)
  }

  tab.click("All patterns")
  expect tab.downloads().size == 5
  tab.click("Printing order")
  [first, _, _, last] = listed_steps(tab) else panic("there are four steps")
  expect first.starts_with("1 Ochre through 1 (Sun)")
  expect last.starts_with("4 Ice through 1 (Feather 1)") and tab.is_enabled("Watch it print")
}

test "when the search runs out of its budget, the page doesn't promise that there's no better way" {
  tab = open_drawing(circle_of_dots())
  expect tab.texts(css(".stencil-row hgroup")) == ["4 stencils The fewest for this stack."]
  enter(tab, "Brush margin", "60")
  expect tab.texts(css(".stencil-row hgroup")) == ["19 stencils The fewest that were found."]
}

test "a change can be undone and redone, and outlasts a reload" {
  tab = open_tab("/")
  expect tab.is_disabled("Undo")
  tab.type("Title of the print", "ᑐᓪᓕᒃ")
  tab.press("enter")
  tab.click("Undo")
  expect tab.value("Title of the print") == "Loon at Sunrise"
  tab.click("Redo")
  tab.reload()
  expect tab.value("Title of the print") == "ᑐᓪᓕᒃ"
}

test "Undo can't erase what another tab has done" {
  (first, second) = (open_tab("/"), open_tab("/"))
  first.type("Title of the print", "First")
  first.press("enter")
  second.type("Title of the print", "Second")
  second.press("enter")
  expect first.value("Title of the print") == "Second" and first.is_disabled("Undo")
}

test "the work goes on, with a warning, when the browser can't save it" {
  tab = open_tab("/")
  tab.set_storage_full(true)
  tab.click("Sun")
  tab.click("Delete")
  enter(tab, "Title of the print", "Loon at Night")
  expect tab.count(css(".worktable .inked")) == 24
  expect tab.screen().contains("saved")
  tab.click("Save to a file")
  expect tab.downloads()[0].name == "Loon at Night.json"
}

test "every screen fits a phone" {
  tab = open_tab("/")
  tab.resize(360, 740)
  tab.click("Loon")
  tab.click("Points")
  for screen in ["Layout", "Cutting patterns", "Printing order"] {
    tab.click(screen)
    expect not tab.overflows_horizontally(css("html"))
  }
}

test "random use doesn't break the page" {
  set_time_limit(3m)
  open_tab("/").run_random_steps(120)
}
