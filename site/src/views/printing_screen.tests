import test_tabs { BrowserTab, css, wait }
import ../helpers { block }
import ../rules/ink { blue, red }
import ../steps { open_with }

with test_tabs

fn open_order() -> BrowserTab {
  tab = open_with([
    ("Sea", blue, block(10, 10, 100, 100)),
    ("Sun", red, block(200, 10, 40, 40)),
    ("Seal", red, block(20, 20, 60, 60)),
    ("Cloud", blue, block(210, 20, 20, 20)),
    ("Eye", blue, block(30, 30, 10, 10)),
    ("Pup", red, block(90, 90, 10, 10)),
    ("Ring", blue, block(205, 15, 30, 30)),
  ])

  tab.click("Printing order")
  tab
}

fn inked(tab: BrowserTab) -> Int { tab.count(css(".proof .inked")) }

test "the order says which ink goes through which numbered opening" {
  tab = open_order()
  expect tab.texts(css("ol .step")).map(step => step.replace("\u{a0}", " ")) == [
    "1 Blue through 1 (Sea) Red through 2 (Sun)",
    "2 Red through 1 (Seal), 3 (Pup) Blue through 2 (Cloud)",
    "3 Blue through 1 (Eye), 2 (Ring)",
  ]
}

test "each step shows the print as far as that stencil" {
  tab = open_order()
  expect inked(tab) == 7 and tab.count(css(".proof .stencil")) == 0
  tab.click("Stencil 1")
  expect inked(tab) == 2
  holes = "M10 10L110 10L110 110L10 110ZM200 10L240 10L240 50L200 50Z"
  expect tab.attribute(css(".proof .stencil"), "d")?.ends_with(holes) == true
  tab.click("The finished print")
  expect inked(tab) == 7
}

test "watching goes through every stencil, and stops when a step is picked" {
  tab = open_order()
  tab.click("Watch it print")
  for count in [2, 5, 7] {
    expect inked(tab) == count and tab.count(css(".proof .stencil")) == 1
    wait(2250ms)
  }

  expect tab.count(css(".proof .stencil")) == 0
  tab.click("Watch it print")
  tab.click("Stencil 2")
  wait(10s)
  expect inked(tab) == 5
}

test "with no shapes, the later screens say what to do" {
  tab = open_with([])
  tab.click("Cutting patterns")
  expect tab.is_visible("Print 6 pages")
  tab.click("Printing order")
  tab.click("Trace a shape")
  expect tab.is_visible("Freehand")
}
