import test_tabs { css, open_tab }

with test_tabs

test "a first visit opens the sample, sorted onto four stencils" {
  tab = open_tab("/")
  expect tab.value("Title of the print") == "Loon at Sunrise"
  expect tab.count(css(".worktable .inked")) == 25
  expect tab.count(css(".stencil-card .inked")) == 25
  expect tab.is_visible("4 stencils") and tab.is_visible("The fewest that the rules allow.")
}

test "a change can be undone and redone, and outlasts a reload" {
  tab = open_tab("/")
  expect tab.is_disabled("Undo")
  tab.type("Title of the print", "ᑐᓪᓕᒃ")
  tab.press("enter")
  tab.click("Undo")
  expect tab.value("Title of the print") == "Loon at Sunrise"
  tab.click("Redo")
  tab.reload()
  expect tab.value("Title of the print") == "ᑐᓪᓕᒃ"
}

test "Undo can't erase what another tab has done" {
  (first, second) = (open_tab("/"), open_tab("/"))
  first.type("Title of the print", "First")
  first.press("enter")
  second.type("Title of the print", "Second")
  second.press("enter")
  expect first.value("Title of the print") == "Second" and first.is_disabled("Undo")
}
