import test_tabs { BrowserTab, css, open_tab, wait }
import ../geometry/path
import ../geometry/point { Vector }
import ../helpers {
  bay, bay_first_step, bay_second_step, block_mm, drawing_with, figure_of, rectangle_mm,
  with_second_coats,
}
import ../rules/ink { black, blue, ice, ochre, red }
import ../steps { coated, enter, listed_steps, open_drawing, open_with, order_in }

with test_tabs

fn open_order() -> BrowserTab {
  tab = open_with([
    ("Sea", blue, block_mm(10, 10, 100, 100)),
    ("Sun", red, block_mm(200, 10, 40, 40)),
    ("Seal", red, block_mm(20, 20, 60, 60)),
    ("Cloud", blue, block_mm(210, 20, 20, 20)),
    ("Eye", blue, block_mm(30, 30, 10, 10)),
    ("Pup", red, block_mm(90, 90, 10, 10)),
    ("Ring", blue, block_mm(205, 15, 30, 30)),
  ])

  tab.click("Printing order")
  tab
}

fn inked(tab: BrowserTab) -> Int { tab.count(css(".proof .inked")) }

test "the order says which ink goes through which numbered opening" {
  tab = open_order()
  expect listed_steps(tab) == [
    "1 Blue through 1 (Sea) Red through 2 (Sun)",
    "2 Red through 1 (Seal), 3 (Pup) Blue through 2 (Cloud)",
    "3 Blue through 1 (Eye), 2 (Ring)",
  ]
}

test "each step shows the print as far as that stencil" {
  tab = open_order()
  expect inked(tab) == 7 and tab.count(css(".proof .stencil")) == 0
  tab.click("Stencil 1")
  expect inked(tab) == 2
  holes = "M10 10L110 10L110 110L10 110ZM200 10L240 10L240 50L200 50Z"
  expect tab.attribute(css(".proof .stencil"), "d")?.ends_with(holes) == true
  tab.click("The finished print")
  expect inked(tab) == 7
}

test "watching goes through every stencil, and stops when a step is picked" {
  tab = open_order()
  tab.click("Watch it print")
  for count in [2, 5, 7] {
    expect inked(tab) == count and tab.count(css(".proof .stencil")) == 1
    wait(2250ms)
  }

  expect tab.count(css(".proof .stencil")) == 0
  tab.click("Watch it print")
  tab.click("Stencil 2")
  wait(10s)
  expect inked(tab) == 5
}

test "with no shapes, the later screens say what to do" {
  tab = open_with([])
  tab.click("Cutting patterns")
  expect tab.is_visible("Print 6 pages")
  tab.click("Printing order")
  tab.click("Trace a shape")
  expect tab.is_visible("Freehand")
}

// The rest is about second coats.
fn open_bay(names: [Str]) -> BrowserTab {
  tab = open_drawing(with_second_coats(bay(), names))
  tab.click("Printing order")
  tab
}

fn nth_step(number: Int) -> Text { "ol li:nth-child({number}) .step" }

fn is_only_current(tab: BrowserTab, step: Str) -> Bool {
  tab.count(css(".step[aria-current=true]")) == 1
    and tab.attribute(css(step), "aria-current") == "true"
}

// The names of the bay's shapes that a selector finds in the picture, from the bottom up.
fn pictured(tab: BrowserTab, selector: Str) -> List<Text> {
  bay().shapes
    .filter(shape => tab.count(css(".proof {selector}[d='{path.of_figure(shape.figure)}']")) > 0)
    .map(shape => shape.name)
}

// The names of the bay's shapes that the stencil in the picture has openings for.
fn openings(tab: BrowserTab) -> List<Text> {
  stencil = tab.attribute(css(".proof .stencil"), "d") else ""
  bay().shapes
    .filter(shape => stencil.contains(path.of_figure(shape.figure)))
    .map(shape => shape.name)
}

test "extra steps list only what gets a second coat, numbered as on the pattern, and are printed" {
  tab = open_bay(["Cloud", "Mist", "Moon"])
  wanted: List<Text> = [
    bay_first_step,
    bay_second_step,
    "1 Second coat Ice through 2 (Cloud), 3 (Mist)",
    "2 Second coat Ochre through 2 (Moon)",
  ]

  expect listed_steps(tab) == wanted
  tab.set_printing(true)
  expect listed_steps(tab) == wanted and not tab.is_visible("Watch it print")
  for number in 1..=4 { expect tab.is_visible(css(nth_step(number))) }
}

test "second coats in two inks share their stencil's extra step" {
  tab = open_with([
    ("Drop", blue, block_mm(50, 30, 30, 30)),
    ("Spark", ochre, block_mm(200, 30, 30, 30)),
    ("Star", ochre, block_mm(350, 30, 30, 30)),
  ])

  for control in ["Drop", "Second coat", "Star", "Second coat", "Printing order"] {
    tab.click(control)
  }

  expect listed_steps(tab) == [
    "1 Blue through 1 (Drop) Ochre through 2 (Spark), 3 (Star)",
    "1 Second coat Blue through 1 (Drop) Ochre through 3 (Star)",
  ]
}

// Raven lies in Cloud's opening, 5 mm from Mist, which has a second coat.
fn open_raven() -> BrowserTab {
  drawing = drawing_with([
    ("Cloud", ice, block_mm(100, 100, 40, 20)),
    ("Mist", ice, block_mm(144, 100, 40, 20)),
    ("Raven", black, block_mm(125, 102, 14, 16)),
  ])

  open_drawing(with_second_coats(drawing, ["Mist"]))
}

test "an extra step names what to cover before its inks, on the screen and the printed list" {
  tab = open_raven()
  tab.click("Printing order")
  wanted: List<Text> = [
    "1 Ice through 1 (Cloud), 2 (Mist)",
    "2 Black through 1 (Raven)",
    "1 Second coat Cover 1 (Cloud) Ice through 2 (Mist)",
  ]

  expect listed_steps(tab) == wanted
  tab.set_printing(true)
  expect listed_steps(tab) == wanted
}

test "an opening is covered if its own second coat is in another step, and not if it's in this" {
  tab = open_raven()
  for control in ["Cloud", "Second coat"] { tab.click(control) }
  expect order_in(tab)[1..] == [
    "1 Second coat Cover 2 (Mist) Ice through 1 (Cloud)",
    "2 Black through 1 (Raven)",
    "1 Second coat Cover 1 (Cloud) Ice through 2 (Mist)",
  ]

  for control in ["Raven", "Delete"] { tab.click(control) }
  expect order_in(tab)[1..] == ["1 Second coat Ice through 1 (Cloud), 2 (Mist)"]
}

test "an opening is covered at exactly the brush margin, and not beyond it" {
  tab = open_raven()
  for control in ["Raven", "Delete", "Mist"] { tab.click(control) }
  enter(tab, "From the left", "155")
  expect order_in(tab)[1..] == ["1 Second coat Cover 1 (Cloud) Ice through 2 (Mist)"]
  enter(tab, "From the left", "155.1")
  expect order_in(tab)[1..] == ["1 Second coat Ice through 2 (Mist)"]
}

test "several openings to cover are named once each, in the order of their numbers" {
  drawing = drawing_with([
    ("East", ice, block_mm(175, 100, 20, 60)),
    ("Far", ice, block_mm(300, 100, 20, 20)),
    ("Mist", ice, block_mm(150, 100, 20, 20)),
    ("Haze", ice, block_mm(150, 140, 20, 20)),
    ("Brink", ice, block_mm(125, 100, 20, 60)),
  ])

  expect order_in(open_drawing(with_second_coats(drawing, ["Mist", "Haze"])))[1..]
    == ["1 Second coat Cover 1 (East), 5 (Brink) Ice through 3 (Mist), 4 (Haze)"]
}

test "an opening has one number in the steps, the table and the pattern, after restacking too" {
  drawing = drawing_with([
    ("Halo", ice, figure_of([rectangle_mm(100, 100, 60, 60), rectangle_mm(110, 110, 40, 40)])),
    ("Moon", ice, block_mm(120, 120, 20, 20)),
    ("Star", ochre, block_mm(250, 100, 20, 20)),
  ])

  tab = open_drawing(with_second_coats(drawing, ["Moon"]))
  expect order_in(tab)[1..] == ["1 Second coat Cover 1 (Halo) Ice through 2 (Moon)"]
  for control in ["Halo", "Put on top"] { tab.click(control) }
  expect order_in(tab)[1..] == ["1 Second coat Cover 3 (Halo) Ice through 1 (Moon)"]

  tab.click("Cutting patterns")
  expect tab.texts(css(".openings tbody tr:has(td)"))
    == ["1 Moon Ice 20 × 20", "2 Star Ochre 20 × 20", "3 Halo Ice 60 × 60"]
  for (number, layer) in [("1", 1), ("2", 2), ("3", 0)] {
    label = css(".pattern .lettering text", text: number)
    x = tab.attribute(label, "x")?.to_float() else panic("a label has a place")
    y = tab.attribute(label, "y")?.to_float() else panic("a label has a place")
    expect drawing.shapes[layer].figure.covers((Vector { x, y } * 10.0).nearest_point())
  }
}

test "an extra step shows the print so far, with its stencil lying on it" {
  tab = open_bay(["Cloud", "Mist", "Moon"])
  tab.click("Stencil 1, second coat")
  expect is_only_current(tab, nth_step(3))
  expect pictured(tab, ".printed .inked") == ["Sea", "Cloud", "Mist", "Sun", "Moon"]
  expect pictured(tab, ".recoated .inked") == ["Cloud", "Mist"]
  expect openings(tab) == ["Sea", "Cloud", "Mist"]

  tab.click("Stencil 1")
  expect is_only_current(tab, nth_step(1))
  expect pictured(tab, ".inked") == ["Sea", "Cloud", "Mist"] and inked(tab) == 3
}

test "watching acts out each extra step, and ends on the finished print" {
  tab = open_bay(["Cloud", "Mist", "Moon"])
  tab.click("Watch it print")
  for i, wet in ["Sea Cloud Mist", "Sun Moon", "Cloud Mist", "Moon"] {
    expect is_only_current(tab, nth_step(i + 1))
      and pictured(tab, ".is-wet .inked").join(" ") == wet
    expect openings(tab).join(" ") == ["Sea Cloud Mist", "Sun Moon"][i % 2]
    wait(2250ms)
  }

  expect is_only_current(tab, ".step.controls") and tab.count(css(".proof .stencil")) == 0
  expect inked(tab) == 8
}

test "one stencil can have two extra steps, if something lies on one of its shapes" {
  tab = open_bay(["Sea", "Mist"])
  expect listed_steps(tab) == [
    bay_first_step,
    "1 Second coat Blue through 1 (Sea)",
    bay_second_step,
    "1 Second coat Ice through 3 (Mist)",
  ]

  for (number, coats) in [(2, 4), (4, 7)] {
    tab.click(css(nth_step(number)))
    expect is_only_current(tab, nth_step(number)) and inked(tab) == coats
  }

  // Sun and Moon are drawn after Sea's second coat, so they still show.
  expect pictured(tab, "> g:nth-of-type(2) .inked") == ["Sea"]
  expect pictured(tab, "> g:nth-of-type(3) .inked") == ["Sun", "Moon"]
}

test "the current step stays while another tab changes the others, and ends if it goes" {
  (tab, other) = (open_bay(["Moon"]), open_tab("/"))
  tab.click("Stencil 2, second coat")
  for control in ["Sea", "Second coat"] { other.click(control) }
  expect is_only_current(tab, nth_step(4)) and pictured(tab, ".is-wet .inked") == ["Moon"]

  for control in ["Moon", "Delete", "Sun", "Delete"] { other.click(control) }
  expect listed_steps(tab) == [bay_first_step, "1 Second coat Blue through 1 (Sea)"]
  expect is_only_current(tab, ".step.controls") and inked(tab) == 4
}

test "a copy gets its second coat in the same step as its original" {
  tab = open_with([("Star", ochre, block_mm(350, 30, 30, 30))])
  for control in ["Star", "Second coat", "Duplicate"] { tab.click(control) }
  enter(tab, "From the left", "50")
  enter(tab, "From the top", "200")
  expect tab.texts(coated) == ["Star copy 1", "Star"] and tab.is_visible("1 stencil")
  expect order_in(tab) == [
    "1 Ochre through 1 (Star), 2 (Star copy 1)",
    "1 Second coat Ochre through 1 (Star), 2 (Star copy 1)",
  ]
}

test "the help explains second coats" {
  tab = open_bay([])
  for control in ["How it works", "Second coats"] { tab.click(control) }
  expect tab.texts(css("details[open] strong")) == ["Second coat", "extra step"]
}
