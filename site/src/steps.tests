// Steps and questions that the page tests share. Places are in millimeters on the paper.
import json
import test_tabs { BrowserTab, becomes_true, css, open_blank_tab, open_tab, role }
import ./geometry/figure { Figure }
import ./helpers { drawing_with }
import ./rules/drawing { Drawing }
import ./rules/ink { Ink }

pub const paper = role(:img, "The paper")

// The names in the list of shapes that are marked as having a second coat.
pub const coated = css(".shape-row:has(.coat) .name")

pub fn open_with(shapes: [(Str, Ink, Figure)]) -> BrowserTab { open_drawing(drawing_with(shapes)) }

pub fn open_drawing(drawing: Drawing) -> BrowserTab { open_stored(json.encode(drawing)) }

pub fn open_stored(text: Str) -> BrowserTab {
  tab = open_blank_tab()
  tab.store(:local, "drawing", text)
  tab.visit("/")
  tab
}

// Gives a file to "Open a saved drawing".
pub fn choose_file(tab: BrowserTab, name: Str, contents: [u8]) {
  tab.add_file(name, "application/json", contents)
  tab.type(css(".top-bar input[type=file]"), name)
}

// Opens a drawing's file in another browser, which has nothing stored.
pub fn open_elsewhere(contents: [u8]) -> BrowserTab {
  tab = open_tab("/", browser: "phone")
  choose_file(tab, "drawing.json", contents)
  tab
}

pub fn saved(tab: BrowserTab) -> Drawing {
  json.decode<Drawing>(tab.stored(:local, "drawing") else panic("nothing is saved"))
}

pub fn add_picture(tab: BrowserTab, bmp: [u8]) {
  tab.add_file("scan.bmp", "image/bmp", bmp)
  tab.drop_files(css(".worktable"), ["scan.bmp"])
  expect becomes_true(5s, () => tab.is_visible(css(".picture")))
}

pub fn hold_along(tab: BrowserTab, places: [(Int, Int)]) {
  for i, (x, y) in places {
    tab.point_at(paper, F64(x), F64(y))
    if i == 0 { tab.pointer_down() }
  }
}

pub fn drag_along(tab: BrowserTab, places: [(Int, Int)]) {
  hold_along(tab, places)
  tab.pointer_up()
}

pub fn click_at(tab: BrowserTab, x: Int, y: Int) { drag_along(tab, [(x, y)]) }

pub fn enter(tab: BrowserTab, field: Str, text: Str) {
  tab.type(field, text)
  tab.press("enter")
}

// Each shape's name and the number of its stencil, from the top of the stack down.
pub fn stack(tab: BrowserTab) -> List<Text> { tab.texts(css(".shape-row")) }

// The steps on the printing screen, which has to be showing.
pub fn listed_steps(tab: BrowserTab) -> List<Text> {
  tab.texts(css("ol .step")).map(step => step.replace("\u{a0}", " "))
}

// Goes to the printing screen to read its steps, and then back to Layout.
pub fn order_in(tab: BrowserTab) -> List<Text> {
  tab.click("Printing order")
  listed = listed_steps(tab)
  tab.click("Layout")
  listed
}

// Whether a shape's box is where it should be, to within a pixel of the screen.
pub fn lies_at(figure: Figure, left: Int, top: Int, right: Int, bottom: Int) -> Bool {
  bounds = figure.bounds()
  pairs = [(bounds.left, left), (bounds.top, top), (bounds.right, right), (bounds.bottom, bottom)]
  pairs.all(((tenths, wanted)) => (tenths - wanted * 10).abs() <= 7)
}

// What's in one group of an SVG file, which is "cut" or "notes".
pub fn group_in(file: Str, id: Str) -> Text {
  (file.cut_text("<g id=\"{id}\"").1 else panic("the file has no {id}")).cut_text("</g>").0
}

// The data of each path in some SVG.
pub fn paths_in(svg: Str) -> List<Text> {
  svg.split_text(` d="`).list()[1..].map(rest => Text(rest.cut('"').0))
}

pub fn lines_to_cut(file: Str) -> List<Text> { paths_in(group_in(file, "cut")) }
