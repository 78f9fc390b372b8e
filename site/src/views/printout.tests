import test_tabs { BrowserTab, css, open_tab }
import ../geometry/path
import ../helpers { block_mm, frame }
import ../rules/ink { blue, red }
import ../steps { enter, lines_to_cut, open_with, saved }

with test_tabs

const pixels_per_mm = 96.0 / 25.4

test "the pages cover every pattern, at full size, and nothing else is printed" {
  tab = open_tab("/")
  tab.click("Cutting patterns")
  expect tab.is_visible("Print 30 pages") and not tab.is_visible(css(".tile"))
  tab.set_printing(true)
  expect tab.count(css(".tile")) == 30 and not tab.is_visible("Print 30 pages")

  last = css(".tile:last-child svg")
  expect tab.texts(css(".tile:last-child strong")) == ["Base sheet, row 2, column 3"]
  expect tab.attribute(last, "viewBox") == "321 199 188 244"
  expect tab.bounding_box(last).width.is_near(188.0 * pixels_per_mm, 0.1)
  expect tab.bounding_box(last).height.is_near(244.0 * pixels_per_mm, 0.1)
  expect tab.bounding_box(css(".tile:last-child .scale")).width.is_near(50.0 * pixels_per_mm, 0.1)

  // A4 is the narrower paper, and Letter the shorter.
  page = tab.bounding_box(css(".tile:last-child"))
  expect page.width <= 190.0 * pixels_per_mm and page.height <= 259.0 * pixels_per_mm
}

test "one stencil can be printed by itself, on larger paper" {
  tab = open_tab("/")
  tab.click("Stencil 3")
  tab.type("Printer paper", "Tabloid or A3")
  tab.click("Every stencil, and the base sheet")
  expect tab.is_visible("Print 2 pages")
  tab.set_printing(true)
  expect tab.texts(css(".tile strong"))
    == ["Stencil 3, row 1, column 1", "Stencil 3, row 1, column 2"]
  expect tab.attribute(css(".tile:last-child use"), "href") == "#master-3"
  expect tab.count(css("#master-3 .opening")) == tab.count(css(".pattern .opening"))

  page = tab.bounding_box(css(".tile:last-child"))
  expect page.width <= 259.0 * pixels_per_mm and page.height <= 400.0 * pixels_per_mm
}

// Where the joins are, in millimeters, across the sheet and down it.
data Tiling { printer: Text, width: Int, height: Int, lefts: List<Int>, tops: List<Int> }

// These are for paper of 474 by 450 mm, whose sheet is exactly three small pages wide.
const tilings: List<Tiling> = [
  Tiling {
    printer: "Letter or A4",
    width: 178,
    height: 234,
    lefts: [-30, 148, 326],
    tops: [-30, 204, 438],
  },
  Tiling {
    printer: "Tabloid or A3",
    width: 248,
    height: 374,
    lefts: [-30, 218, 466],
    tops: [-30, 344],
  },
]

test "every page shows its own part of its own pattern" {
  Tiling { printer, width, height, lefts, tops } = tilings[each(0..tilings.size)]
  tab = open_with([("Floe", blue, frame(10, 10)), ("Seal", red, block_mm(15, 15, 10, 8))])
  enter(tab, "Paper width", "474")
  enter(tab, "Paper height", "450")
  tab.click("Cutting patterns")
  tab.type("Printer paper", printer)
  tab.set_printing(true)

  var count = 0
  for (name, number) in [("Stencil 1", 1), ("Stencil 2", 2), ("Base sheet", 0)] {
    expect tab.count(css("#master-{number}")) == 1
    for row, top in tops {
      for column, left in lefts {
        count += 1
        page = ".tile:nth-of-type({count})"
        expect tab.texts(css("{page} strong")) == ["{name}, row {row + 1}, column {column + 1}"]
        expect tab.attribute(css("{page} use"), "href") == "#master-{number}"
        expect tab.attribute(css("{page} svg"), "viewBox")
          == "{left - 5} {top - 5} {width + 10} {height + 10}"
        expect ["x", "y", "width", "height"].map(side => tab.attribute(css("{page} .joins"), side))
          == [left, top, width, height].map(length => some("{length}"))

        // The pattern really is drawn, at full size, with that part of it on the page.
        (window, drawn) = (tab.bounding_box(css("{page} svg")), tab.bounding_box(css("{page} use")))
        expect (window.x - drawn.x).is_near(F64(left + 25) * pixels_per_mm, 1.0)
        expect (window.y - drawn.y).is_near(F64(top + 25) * pixels_per_mm, 1.0)
        expect drawn.width.is_near(534.0 * pixels_per_mm, 2.0)
        expect window.width.is_near(F64(width + 10) * pixels_per_mm, 0.1)
        expect window.height.is_near(F64(height + 10) * pixels_per_mm, 0.1)

        // A page and its neighbor have their crosses at the same places on the pattern.
        crosses = tab.attribute(css("{page} .crosses"), "d") else ""
        for (x, y) in [
          (0, 0),
          (width, 0),
          (0, height),
          (width, height),
          (width, height / 2),
          (0, height / 2),
          (width / 2, 0),
          (width / 2, height),
        ] {
          expect crosses.contains("M{left + x} {top + y}m")
        }
      }
    }
  }

  expect tab.count(css(".tile")) == count
}

test "the screen, the pages and the files have each shape once, on the stencil that it's listed on" {
  tab = open_tab("/")
  enter(tab, "Title of the print", "Saved")
  outlines = saved(tab).shapes.reversed().map(shape => path.of_figure(shape.figure))
  listed = tab.texts(css(".shape-row .stencil-number"))
  expect outlines.size == 25 and listed.size == 25

  tab.click("Cutting patterns")
  tab.click("All patterns")
  marks = tab.attribute(css(".pattern .alignment"), "d") else panic("a pattern has marks")
  for i, (name, number) in [
    ("Stencil 1", 1), ("Stencil 2", 2), ("Stencil 3", 3), ("Stencil 4", 4), ("Base sheet", 0),
  ] {
    tab.click(name)
    var own = List<Text>()
    for layer, outline in reverse outlines {
      if listed[layer] == "{number}" { own.push(outline) }
    }

    expect openings(tab, ".pattern") == own
    tab.set_printing(true)
    expect openings(tab, "#master-{number}") == own
    expect tab.attribute(css("#master-{number} .alignment"), "d") == marks
    tab.set_printing(false)

    file = tab.downloads()[i]
    expect file.name == "Saved - {name}.svg"
    expect lines_to_cut(file.text()) == ["M-30 -30H450V330H-30Z", marks] + own
  }
}

// The openings come after the sheet's edge and its marks.
fn openings(tab: BrowserTab, pattern: Str) -> List<Text> {
  List.filled_by(tab.count(css("{pattern} .opening")), i => {
    tab.attribute(css("{pattern} .opening:nth-child({i + 3})"), "d") else ""
  })
}
