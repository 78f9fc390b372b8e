// Steps and questions that the page tests share. Places are in millimeters on the paper.
import json
import test_tabs { BrowserTab, css, open_blank_tab, role }
import ./geometry/figure { Figure }
import ./rules/drawing { Drawing }
import ./rules/ink { Ink }

pub const paper = role(:img, "The paper")

pub fn open_with(shapes: [(Str, Ink, Figure)]) -> BrowserTab {
  var drawing = Drawing()
  for (name, color, figure) in shapes { drawing.apply(:add(name, color, figure)) }
  tab = open_blank_tab()
  tab.store(:local, "drawing", json.encode(drawing))
  tab.visit("/")
  tab
}

pub fn saved(tab: BrowserTab) -> Drawing {
  json.decode<Drawing>(tab.stored(:local, "drawing") else panic("nothing is saved"))
}

pub fn hold_along(tab: BrowserTab, places: [(Int, Int)]) {
  for i, (x, y) in places {
    tab.point_at(paper, F64(x), F64(y))
    if i == 0 { tab.pointer_down() }
  }
}

pub fn drag_along(tab: BrowserTab, places: [(Int, Int)]) {
  hold_along(tab, places)
  tab.pointer_up()
}

pub fn click_at(tab: BrowserTab, x: Int, y: Int) { drag_along(tab, [(x, y)]) }

pub fn enter(tab: BrowserTab, field: Str, text: Str) {
  tab.type(field, text)
  tab.press("enter")
}

// Each shape's name and the number of its stencil, from the top of the stack down.
pub fn stack(tab: BrowserTab) -> List<Text> { tab.texts(css(".shape-row")) }

// Whether a shape's box is where it should be, to within a pixel of the screen.
pub fn lies_at(figure: Figure, left: Int, top: Int, right: Int, bottom: Int) -> Bool {
  bounds = figure.bounds()
  pairs = [(bounds.left, left), (bounds.top, top), (bounds.right, right), (bounds.bottom, bottom)]
  pairs.all(((tenths, wanted)) => (tenths - wanted * 10).abs() <= 7)
}
