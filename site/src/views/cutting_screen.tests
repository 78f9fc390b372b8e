import random
import test_tabs { BrowserTab, css, open_tab, wait }
import ../geometry/path
import ../helpers { block_mm, figure_of, frame, rectangle_mm, slotted }
import ../rules/ink { black, blue, red }
import ../steps { enter, group_in, lines_to_cut, open_with, paths_in, saved, stack }

with test_tabs

// The marks on paper of 420 by 300 mm.
const marks = "M-15 -19L-11 -15L-15 -11L-19 -15Z"
  + "M435 -19L439 -15L435 -11L431 -15Z"
  + "M-15 311L-11 315L-15 319L-19 315Z"
  + "M315 311L319 315L315 319L311 315Z"

fn open_three() -> BrowserTab {
  open_with([
    ("Floe", blue, frame(10, 10)),
    ("Seal <pup>", red, block_mm(15, 15, 10, 8)),
    ("Sun", red, block_mm(200, 100, 40, 40)),
  ])
}

test "each pattern has its own openings, and the same marks" {
  tab = open_three()
  tab.click("Stencil 2")
  expect tab.texts(css(".openings tbody tr:has(td)"))
    == ["1 Seal <pup> Red 10 × 8", "2 Sun Red 40 × 40"]
  expect tab.texts(css(".pattern .lettering text")) == ["Stencil 2 of 2 · Red", "100 mm", "1", "2"]
  expect tab.attribute(css(".pattern .opening:last-child"), "d")
    == "M200 100L240 100L240 140L200 140Z"
  expect tab.attribute(css(".pattern .lettering text:last-child"), "x") == "220"
  expect tab.attribute(css(".pattern .ruler"), "d") == "M0 315v3h100v-3"
  expect tab.is_visible("It takes a sheet of 480 × 360 mm.")
  for (name, openings, warnings) in [
    ("Stencil 1", 1, 1), ("Stencil 2", 2, 0), ("Base sheet", 0, 0),
  ] {
    tab.click(name)
    expect tab.attribute(css(".pattern .alignment"), "d") == marks
    expect tab.count(css(".pattern .opening")) == openings
    expect tab.count(css(".pattern .loose")) == warnings and tab.count(css(".alert")) == 1
  }
}

test "the files are at full size, and each shape is in just one" {
  tab = open_three()
  enter(tab, "Title of the print", "Ice & sun")
  tab.click("Cutting patterns")
  tab.click("All patterns")
  files = tab.downloads()
  expect files.map(file => file.name)
    == ["Ice & sun - Stencil 1.svg", "Ice & sun - Stencil 2.svg", "Ice & sun - Base sheet.svg"]

  for file in files {
    expect file.text().contains(`width="480mm" height="360mm" viewBox="-30 -30 480 360"`)
    expect file.text().contains(marks) and file.text().contains("Ice &amp; sun")
  }

  floe = `d="M10 10L70 10L70 70L10 70ZM30 50L50 50L50 30L30 30Z"`
  seal = `d="M15 15L25 15L25 23L15 23Z"><desc>Seal &lt;pup&gt;, Red`
  expect files.map(file => file.text().contains(floe)) == [true, false, false]
  expect files.map(file => file.text().contains(seal)) == [false, true, false]
}

test "the smallest paper has a sheet, pages, a ruler and a file of its own size" {
  tab = open_with([("Dot", red, block_mm(10, 10, 20, 20))])
  for field in ["Paper width", "Paper height"] { enter(tab, field, "50") }
  tab.click("Cutting patterns")
  expect tab.is_visible("It takes a sheet of 110 × 110 mm.") and tab.is_visible("Print 2 pages")
  expect tab.texts(css(".pattern .lettering text")) == ["Stencil 1 of 1 · Red", "20 mm", "1"]
  tab.click("This pattern")
  [file] = tab.downloads() else panic("there's one file")
  expect file.text().contains(`width="110mm" height="110mm"`)
}

test "the arrow keys go between the screens without moving the selected shape" {
  tab = open_three()
  tab.click("Sun")
  tab.press_in("Layout", "right")
  expect tab.is_visible("This pattern")
  tab.press("left")
  expect tab.is_visible("Name of the shape") and tab.is_disabled("Undo")
}

// These are the files of `open_sea`, with nothing about weak spots in them.
const plain_sea: [u8] = embed "golden/sea.svg"
const plain_eye: [u8] = embed "golden/eye.svg"
const plain_base: [u8] = embed "golden/base.svg"

fn open_sea() -> BrowserTab {
  open_with([
    ("Sea", blue, block_mm(50, 50, 200, 150)),
    ("Eye", black, figure_of([rectangle_mm(100, 100, 40, 40), rectangle_mm(110, 110, 20, 20)])),
  ])
}

test "a stencil that isn't in view is warned of, on the screen and in its file" {
  tab = open_sea()
  tab.click("Cutting patterns")
  tab.click(each("Stencil 1", "Base sheet"))
  expect tab.texts(css(".alert li")) == ["Stencil 2 still has 1 weak spot."]

  tab.click("All patterns")
  [sea, eye, base] = tab.downloads() else panic("there are three files")
  expect sea.body == plain_sea and base.body == plain_base
  expect group_in(eye.text(), "cut") == group_in(plain_eye.utf8_lossy(), "cut")
  notes = group_in(eye.text(), "notes")
  expect paths_in(notes).has("M110 130L130 130L130 110L110 110Z") and notes.contains(">A</text>")
  expect notes.contains("This stencil still has 1 weak spot.")
}

test "once the weak spot is mended, nothing speaks of it" {
  tab = open_sea()
  for button in ["Fill in A", "The artist approves", "Stencil 2", "All patterns"] {
    tab.click(button)
  }

  expect tab.count(css(".alert")) == 0 and not tab.screen().contains("weak spot")
  expect tab.downloads().map(file => file.text().contains("weak spot")) == [false, false, false]
}

test "the weak spot after Z is A2, on Layout and in its stencil's file" {
  centers = List.filled_by(27, i => rectangle_mm(15 + 10 * i, 20, 5, 5))
  tab = open_with([("Sieve", black, figure_of([rectangle_mm(10, 10, 280, 30)] + centers))])
  expect tab.texts(css(".weak-spot .letter")).join("") == "ABCDEFGHIJKLMNOPQRSTUVWXYZA2"
  tab.click("Cutting patterns")
  expect tab.texts(css(".alert li")) == ["Stencil 1 still has 27 weak spots."]
  tab.click("This pattern")
  expect group_in(tab.downloads()[0].text(), "notes").contains(">A2</text>")
}

// Shapes with no weak spot, a center, a strip, or nine centers, which overlap at random.
fn open_crowd(seed: Int) -> BrowserTab {
  var rng = random.new(seed)
  centers = List.filled_by(9, i => rectangle_mm(10 + i % 3 * 15, 10 + i / 3 * 15, 5, 5))
  kinds = [
    block_mm(0, 0, 60, 60),
    frame(0, 0),
    slotted(2, 40),
    figure_of([rectangle_mm(0, 0, 60, 60)] + centers),
  ]

  names = List.filled_by(2 * seed, i => "S{i}")
  open_with(names.map(name => {
    figure = kinds[rng.below(4)].slid(rng.below(3500), rng.below(2300))
    (name[..], [black, blue, red][rng.below(3)], figure)
  }))
}

data Spot { stencil: Text, letter: Text, mark: Text }

// Reads each weak spot from the Layout screen. The titles in its list end with the shape's name.
fn spots_on_layout(tab: BrowserTab) -> List<Spot> {
  letters = tab.texts(css(".weak-spot .letter"))
  titles = tab.texts(css(".weak-spot strong"))
  rows = stack(tab)
  List.filled_by(letters.size, i => {
    name = titles[i].cut_last(' ').1 else ""
    number = rows.filter_map(row => row.strip_prefix("{name} "))[0]
    drawn = ".worktable g:nth-child({i + 1} of g:has(> .warning-mark))"
    Spot {
      stencil: "Stencil {number}",
      letter: letters[i],
      mark: tab.attribute(css("{drawn} path"), "d") else "",
    }
  })
}

test "each weak spot on Layout is counted on the cutting screen, and marked in just its own file" {
  set_time_limit(3m)
  tab = open_crowd(each(0..7))
  spots = spots_on_layout(tab)
  tab.click("Cutting patterns")
  tab.click("All patterns")
  wait(2s)

  var warnings = List<Text>(), openings = List<Text>()
  for file in tab.downloads() {
    own = spots.filter(spot => file.name == "{spot.stencil}.svg")
    count = "still has {own.size.with_noun("weak spot", "weak spots")}."
    notes = group_in(file.text(), "notes")

    // The notes begin with the paper's edge and the ruler, and the cuts with the edge and diamonds.
    expect paths_in(notes)[2..] == own.map(spot => spot.mark)
    openings.extend(lines_to_cut(file.text())[2..])
    expect spots.filter(spot => notes.contains(">{spot.letter}</text>")) == own
    if own.is_empty() {
      expect not file.text().contains("weak")
    } else {
      expect notes.contains(">This stencil {count}<")
      warnings.push("{own[0].stencil} {count}")
    }
  }

  expect openings.sorted() == saved(tab).shapes.map(shape => path.of_figure(shape.figure)).sorted()
  for i in 0..tab.downloads().size {
    tab.click(css(".cards button:nth-child({i + 1})"))
    expect tab.texts(css(".alert li")) == warnings
  }
}
