import test_tabs { css, open_tab }

with test_tabs

const pixels_per_mm = 96.0 / 25.4

test "the pages cover every pattern, at full size, and nothing else is printed" {
  tab = open_tab("/")
  tab.click("Cutting patterns")
  expect tab.is_visible("Print 30 pages") and not tab.is_visible(css(".tile"))
  tab.set_printing(true)
  expect tab.count(css(".tile")) == 30 and not tab.is_visible("Print 30 pages")

  last = css(".tile:last-child svg")
  expect tab.texts(css(".tile:last-child strong")) == ["Base sheet, row 2, column 3"]
  expect tab.attribute(last, "viewBox") == "321 199 188 244"
  expect tab.bounding_box(last).width.is_near(188.0 * pixels_per_mm, 0.1)
  expect tab.bounding_box(last).height.is_near(244.0 * pixels_per_mm, 0.1)
  expect tab.bounding_box(css(".tile:last-child .scale")).width.is_near(50.0 * pixels_per_mm, 0.1)

  // A4 is the narrower paper, and Letter the shorter.
  page = tab.bounding_box(css(".tile:last-child"))
  expect page.width <= 190.0 * pixels_per_mm and page.height <= 259.0 * pixels_per_mm
}

test "one stencil can be printed by itself, on larger paper" {
  tab = open_tab("/")
  tab.click("Stencil 3")
  tab.type("Printer paper", "Tabloid or A3")
  tab.click("Every stencil, and the base sheet")
  expect tab.is_visible("Print 2 pages")
  tab.set_printing(true)
  expect tab.texts(css(".tile strong"))
    == ["Stencil 3, row 1, column 1", "Stencil 3, row 1, column 2"]
  expect tab.attribute(css(".tile:last-child use"), "href") == "#master-3"
  expect tab.count(css("#master-3 .opening")) == tab.count(css(".pattern .opening"))

  page = tab.bounding_box(css(".tile:last-child"))
  expect page.width <= 259.0 * pixels_per_mm and page.height <= 400.0 * pixels_per_mm
}
