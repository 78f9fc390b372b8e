// Steps and questions that the page tests share. Places are in millimeters on the paper.
import json
import test_tabs { BrowserTab, becomes_true, css, open_blank_tab, role }
import ./geometry/figure { Figure }
import ./helpers { drawing_with }
import ./rules/drawing { Drawing }
import ./rules/ink { Ink }

pub const paper = role(:img, "The paper")

pub fn open_with(shapes: [(Str, Ink, Figure)]) -> BrowserTab { open_drawing(drawing_with(shapes)) }

pub fn open_drawing(drawing: Drawing) -> BrowserTab {
  tab = open_blank_tab()
  tab.store(:local, "drawing", json.encode(drawing))
  tab.visit("/")
  tab
}

pub fn saved(tab: BrowserTab) -> Drawing {
  json.decode<Drawing>(tab.stored(:local, "drawing") else panic("nothing is saved"))
}

pub fn add_picture(tab: BrowserTab, bmp: [u8]) {
  tab.add_file("scan.bmp", "image/bmp", bmp)
  tab.drop_files(css(".worktable"), ["scan.bmp"])
  expect becomes_true(5s, () => tab.is_visible(css(".picture")))
}

pub fn hold_along(tab: BrowserTab, places: [(Int, Int)]) {
  for i, (x, y) in places {
    tab.point_at(paper, F64(x), F64(y))
    if i == 0 { tab.pointer_down() }
  }
}

pub fn drag_along(tab: BrowserTab, places: [(Int, Int)]) {
  hold_along(tab, places)
  tab.pointer_up()
}

pub fn click_at(tab: BrowserTab, x: Int, y: Int) { drag_along(tab, [(x, y)]) }

pub fn enter(tab: BrowserTab, field: Str, text: Str) {
  tab.type(field, text)
  tab.press("enter")
}

// Each shape's name and the number of its stencil, from the top of the stack down.
pub fn stack(tab: BrowserTab) -> List<Text> { tab.texts(css(".shape-row")) }

// Whether a shape's box is where it should be, to within a pixel of the screen.
pub fn lies_at(figure: Figure, left: Int, top: Int, right: Int, bottom: Int) -> Bool {
  bounds = figure.bounds()
  pairs = [(bounds.left, left), (bounds.top, top), (bounds.right, right), (bounds.bottom, bottom)]
  pairs.all(((tenths, wanted)) => (tenths - wanted * 10).abs() <= 7)
}

// What's in one group of an SVG file, which is "cut" or "notes".
pub fn group_in(file: Str, id: Str) -> Text {
  (file.cut_text("<g id=\"{id}\"").1 else panic("the file has no {id}")).cut_text("</g>").0
}

// The data of each path in some SVG.
pub fn paths_in(svg: Str) -> List<Text> {
  svg.split_text(` d="`).list()[1..].map(rest => Text(rest.cut('"').0))
}

pub fn lines_to_cut(file: Str) -> List<Text> { paths_in(group_in(file, "cut")) }
