import test_tabs { BrowserTab, css, open_tab, wait }
import ../geometry/path
import ../helpers { bay, block, with_second_coats }
import ../rules/ink { blue, ochre, red }
import ../steps { open_drawing, open_with }

with test_tabs

fn open_order() -> BrowserTab {
  tab = open_with([
    ("Sea", blue, block(10, 10, 100, 100)),
    ("Sun", red, block(200, 10, 40, 40)),
    ("Seal", red, block(20, 20, 60, 60)),
    ("Cloud", blue, block(210, 20, 20, 20)),
    ("Eye", blue, block(30, 30, 10, 10)),
    ("Pup", red, block(90, 90, 10, 10)),
    ("Ring", blue, block(205, 15, 30, 30)),
  ])

  tab.click("Printing order")
  tab
}

fn inked(tab: BrowserTab) -> Int { tab.count(css(".proof .inked")) }

fn steps(tab: BrowserTab) -> List<Text> {
  tab.texts(css("ol .step")).map(step => step.replace("\u{a0}", " "))
}

test "the order says which ink goes through which numbered opening" {
  tab = open_order()
  expect steps(tab) == [
    "1 Blue through 1 (Sea) Red through 2 (Sun)",
    "2 Red through 1 (Seal), 3 (Pup) Blue through 2 (Cloud)",
    "3 Blue through 1 (Eye), 2 (Ring)",
  ]
}

test "each step shows the print as far as that stencil" {
  tab = open_order()
  expect inked(tab) == 7 and tab.count(css(".proof .stencil")) == 0
  tab.click("Stencil 1")
  expect inked(tab) == 2
  holes = "M10 10L110 10L110 110L10 110ZM200 10L240 10L240 50L200 50Z"
  expect tab.attribute(css(".proof .stencil"), "d")?.ends_with(holes) == true
  tab.click("The finished print")
  expect inked(tab) == 7
}

test "watching goes through every stencil, and stops when a step is picked" {
  tab = open_order()
  tab.click("Watch it print")
  for count in [2, 5, 7] {
    expect inked(tab) == count and tab.count(css(".proof .stencil")) == 1
    wait(2250ms)
  }

  expect tab.count(css(".proof .stencil")) == 0
  tab.click("Watch it print")
  tab.click("Stencil 2")
  wait(10s)
  expect inked(tab) == 5
}

test "with no shapes, the later screens say what to do" {
  tab = open_with([])
  tab.click("Cutting patterns")
  expect tab.is_visible("Print 6 pages")
  tab.click("Printing order")
  tab.click("Trace a shape")
  expect tab.is_visible("Freehand")
}

// The rest is about second coats.
const first_step = "1 Blue through 1 (Sea) Ice through 2 (Cloud), 3 (Mist)"
const second_step = "2 Ochre through 1 (Sun), 2 (Moon)"

fn open_bay(coated: [Str]) -> BrowserTab {
  tab = open_drawing(with_second_coats(bay(), coated))
  tab.click("Printing order")
  tab
}

fn nth_step(number: Int) -> Text { "ol li:nth-child({number}) .step" }

fn is_only_current(tab: BrowserTab, step: Str) -> Bool {
  tab.count(css(".step[aria-current=true]")) == 1
    and tab.attribute(css(step), "aria-current") == "true"
}

// The names of the bay's shapes that a selector finds in the picture, from the bottom up.
fn pictured(tab: BrowserTab, selector: Str) -> List<Text> {
  bay().shapes
    .filter(shape => tab.count(css(".proof {selector}[d='{path.of_figure(shape.figure)}']")) > 0)
    .map(shape => shape.name)
}

// The names of the bay's shapes that the stencil in the picture has openings for.
fn openings(tab: BrowserTab) -> List<Text> {
  stencil = tab.attribute(css(".proof .stencil"), "d") else ""
  bay().shapes
    .filter(shape => stencil.contains(path.of_figure(shape.figure)))
    .map(shape => shape.name)
}

test "extra steps list only what gets a second coat, numbered as on the pattern, and are printed" {
  tab = open_bay(["Cloud", "Mist", "Moon"])
  wanted: List<Text> = [
    first_step,
    second_step,
    "1 Second coat Ice through 2 (Cloud), 3 (Mist)",
    "2 Second coat Ochre through 2 (Moon)",
  ]

  expect steps(tab) == wanted
  tab.set_printing(true)
  expect steps(tab) == wanted and not tab.is_visible("Watch it print")
  for number in 1..=4 { expect tab.is_visible(css(nth_step(number))) }
}

test "second coats in two inks share their stencil's extra step" {
  tab = open_with([
    ("Drop", blue, block(50, 30, 30, 30)),
    ("Spark", ochre, block(200, 30, 30, 30)),
    ("Star", ochre, block(350, 30, 30, 30)),
  ])

  for control in ["Drop", "Second coat", "Star", "Second coat", "Printing order"] {
    tab.click(control)
  }

  expect steps(tab) == [
    "1 Blue through 1 (Drop) Ochre through 2 (Spark), 3 (Star)",
    "1 Second coat Blue through 1 (Drop) Ochre through 3 (Star)",
  ]
}

test "an extra step shows the print so far, with its stencil lying on it" {
  tab = open_bay(["Cloud", "Mist", "Moon"])
  tab.click("Stencil 1, second coat")
  expect is_only_current(tab, nth_step(3))
  expect pictured(tab, ".printed .inked") == ["Sea", "Cloud", "Mist", "Sun", "Moon"]
  expect pictured(tab, ".recoated .inked") == ["Cloud", "Mist"]
  expect openings(tab) == ["Sea", "Cloud", "Mist"]

  tab.click("Stencil 1")
  expect is_only_current(tab, nth_step(1))
  expect pictured(tab, ".inked") == ["Sea", "Cloud", "Mist"] and inked(tab) == 3
}

test "watching acts out each extra step, and ends on the finished print" {
  tab = open_bay(["Cloud", "Mist", "Moon"])
  tab.click("Watch it print")
  for i, wet in ["Sea Cloud Mist", "Sun Moon", "Cloud Mist", "Moon"] {
    expect is_only_current(tab, nth_step(i + 1))
      and pictured(tab, ".is-wet .inked").join(" ") == wet
    expect openings(tab).join(" ") == ["Sea Cloud Mist", "Sun Moon"][i % 2]
    wait(2250ms)
  }

  expect is_only_current(tab, ".step.controls") and tab.count(css(".proof .stencil")) == 0
  expect inked(tab) == 8
}

test "one stencil can have two extra steps, if something lies on one of its shapes" {
  tab = open_bay(["Sea", "Mist"])
  expect steps(tab) == [
    first_step,
    "1 Second coat Blue through 1 (Sea)",
    second_step,
    "1 Second coat Ice through 3 (Mist)",
  ]

  for (number, coats) in [(2, 4), (4, 7)] {
    tab.click(css(nth_step(number)))
    expect is_only_current(tab, nth_step(number)) and inked(tab) == coats
  }

  // Sun and Moon are drawn after Sea's second coat, so they still show.
  expect pictured(tab, "> g:nth-of-type(2) .inked") == ["Sea"]
  expect pictured(tab, "> g:nth-of-type(3) .inked") == ["Sun", "Moon"]
}

test "the current step stays while another tab changes the others, and ends if it goes" {
  (tab, other) = (open_bay(["Moon"]), open_tab("/"))
  tab.click("Stencil 2, second coat")
  for control in ["Sea", "Second coat"] { other.click(control) }
  expect is_only_current(tab, nth_step(4)) and pictured(tab, ".is-wet .inked") == ["Moon"]

  for control in ["Moon", "Delete", "Sun", "Delete"] { other.click(control) }
  expect steps(tab) == [first_step, "1 Second coat Blue through 1 (Sea)"]
  expect is_only_current(tab, ".step.controls") and inked(tab) == 4
}
