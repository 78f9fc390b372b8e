import random
import test_tabs { BrowserTab, becomes_true, css, open_tab }
import ../geometry/figure { Figure }
import ../geometry/point { Vector }
import ../helpers { bmp, pen_scan, scan }
import ../steps { add_picture, click_at, enter, lies_at, open_with, saved, stack }

with test_tabs

const picture = css(".picture")

fn open_scan() -> BrowserTab {
  tab = open_with([])
  add_picture(tab, scan())
  tab
}

test "a picture fits the paper, can be sized, and stays until it's removed" {
  tab = open_scan()
  expect tab.attribute(picture, "width") == "420" and tab.attribute(picture, "height") == "300"
  enter(tab, "Picture width", "210")
  enter(tab, "Picture left", "-20")
  tab.reload()
  expect becomes_true(5s, () => tab.is_visible(picture))
  expect tab.attribute(picture, "x") == "-20" and tab.attribute(picture, "height") == "150"
  tab.click("Remove the picture")
  expect tab.stored_file("picture/file") is none and not tab.is_visible(picture)
}

test "a file that isn't a picture leaves the old one in place" {
  tab = open_scan()
  tab.add_file("notes.txt", "text/plain", "Hello".bytes)
  tab.drop_files(css(".worktable"), ["notes.txt"])
  expect becomes_true(5s, () => tab.is_visible("notes.txt couldn't be read as a picture."))
  expect tab.is_visible(picture)
}

test "another tab gets the picture too" {
  (tab, other) = (open_with([]), open_tab("/"))
  add_picture(tab, scan())
  expect becomes_true(5s, () => other.is_visible(picture))
}

test "the wand traces each patch once, in the nearest ink" {
  tab = open_scan()
  tab.click("Wand")
  for (x, y) in [(70, 70), (300, 70), (180, 180)] { click_at(tab, x, y) }
  expect stack(tab) == ["Blue 1 1", "Red 1 1"] and tab.is_visible("Loose center in Red 1")
  expect lies_at(saved(tab).shapes[0].figure, 50, 50, 200, 200)
  expect lies_at(saved(tab).shapes[1].figure, 250, 50, 400, 100)
}

test "the wand can leave out centers and keep the chosen ink" {
  tab = open_scan()
  tab.click("Wand")
  for control in ["Trace the centers too", "Pick the nearest ink", "Green"] { tab.click(control) }
  click_at(tab, 70, 70)
  expect stack(tab) == ["Green 1 1"] and tab.is_visible("No loose centers or fragile strips.")
}

// The picture has a square of the Red ink's own color at the left, and one of #8030a0 at the right.
fn open_and_mix(name: Str, hex: Str) -> BrowserTab {
  tab = open_with([])
  add_picture(tab, bmp(84, 60, (x, y) => {
    if not (10 <= y < 30 and 10 <= x % 40 < 30) { return [255, 255, 255] }
    if x < 40 { [42, 58, 196] } else { [160, 48, 128] }
  }))

  tab.click("Wand")
  mix_ink(tab, name, hex)
  tab
}

fn mix_ink(tab: BrowserTab, name: Str, hex: Str) {
  tab.click("Mix an ink")
  tab.type("Name of the ink", name)
  tab.type("Color", hex)
  tab.click("Use this ink")
}

fn in_toolbar(name: Str) -> Text { css(".toolbar .swatch[aria-label={name}]") }

test "the wand picks an ink that has just been mixed" {
  tab = open_and_mix("Purple", "#8030a0")
  click_at(tab, 300, 100)
  expect stack(tab) == ["Purple 1 1"] and saved(tab).shapes[0].ink.hex() == "#8030a0"
}

test "a mixed ink stays in the toolbar while the wand picks another, and can then be picked" {
  tab = open_and_mix("Purple", "#8030a0")
  click_at(tab, 100, 100)
  expect stack(tab) == ["Red 1 1"] and tab.is_visible(in_toolbar("Purple"))
  expect tab.attribute(in_toolbar("Red"), "aria-pressed") == "true"
  click_at(tab, 300, 100)
  expect saved(tab).shapes.map(shape => (shape.name, shape.ink.name))
    == [("Red 1", "Red"), ("Purple 1", "Purple")]
  expect tab.count(in_toolbar("Purple")) == 1
}

test "an unused mix goes when another ink is clicked, or at a reload if the wand passed it over" {
  tab = open_and_mix("Purple", "#8030a0")
  tab.click(in_toolbar("Green"))
  expect not tab.is_visible(in_toolbar("Purple"))

  mix_ink(tab, "Purple", "#8030a0")
  click_at(tab, 100, 100)
  tab.click(in_toolbar("Green"))
  expect stack(tab) == ["Red 1 1"] and tab.is_visible(in_toolbar("Purple"))

  tab.reload()
  tab.click("Wand")
  expect tab.is_visible(in_toolbar("Green")) and not tab.is_visible(in_toolbar("Purple"))
}

test "of two inks that are as near, the wand keeps the one that's chosen" {
  tab = open_and_mix("Madder", "#c43a2a")
  click_at(tab, 100, 100)
  expect stack(tab) == ["Madder 1 1"]
}

test "the wand asks for a picture" {
  tab = open_with([])
  tab.click("Wand")
  click_at(tab, 70, 70)
  expect tab.is_visible("The wand needs a picture of the artist's drawing.")
}

// The rest is about fine lines in large scans. Places are in millimeters.
const middle = Vector { x: 200.0, y: 150.0 }

// About how far a place is from an oval of 160 by 100 mm, both measured from the oval's middle.
fn from_oval(arm: Vector) -> F64 {
  (x, y) = (arm.x / 80.0, arm.y / 50.0)
  if x.hypot(y) < 0.5 { return 25.0 }
  (x.hypot(y) - 1.0).abs() * x.hypot(y) / (x / 80.0).hypot(y / 50.0)
}

// What one click of the wand traces, in the middle of a scan.
fn traced_in(file: [u8], tolerance: Int? = none) -> Figure {
  tab = open_with([])
  add_picture(tab, file)
  tab.click("Wand")
  if tolerance is some(level) { tab.type("Wand's tolerance", "{level}") }
  click_at(tab, 200, 150)
  [shape] = saved(tab).shapes[..] else panic("one click traces one shape")
  shape.figure
}

// How far the worst side of a figure's box is from that of another box.
fn error_of(figure: Figure, box_middle: Vector, width: F64, height: F64) -> F64 {
  (box, half) = (figure.bounds(), Vector { x: width, y: height } / 2.0)
  first = Vector { x: F64(box.left), y: F64(box.top) } / 10.0 - (box_middle - half)
  last = Vector { x: F64(box.right), y: F64(box.bottom) } / 10.0 - (box_middle + half)
  max(max(first.x.abs(), first.y.abs()), max(last.x.abs(), last.y.abs()))
}

test "the wand stops at a fine pen line in a large scan, but goes through a gap in it" {
  set_time_limit(2m)
  width = each(1400, 2480, 4961, 9921)
  oval = traced_in(pen_scan(width, place => from_oval(place - middle)))
  expect oval.rings.size == 1
  expect error_of(oval, middle, 160.0, 100.0) <= 0.5

  leak = traced_in(pen_scan(width, place => {
    arm = place - middle
    max(from_oval(arm), if arm.y < 0.0 { 1.1 - arm.x.abs() } else { 0.0 })
  }))

  expect lies_at(leak, 0, 0, 420, 300)
}

// How far a place is from the line round a shape whose sides face these ways, 60 mm from its
// middle.
fn from_sides(arm: Vector, outward: [Vector]) -> F64 {
  var most = 0.0
  for way in outward { most = max(most, arm.dot(way)) }
  (most - 60.0).abs()
}

// How much of a line is left depends on where it falls among the pixels, and on the picture's
// width, most of all just under twice or four times the width that it's read at.
test "at any width, the wand stops at a fine line wherever it lies and whichever way it runs" {
  set_time_limit(2m)
  width = each(1401, 1750, 2350, 2500, 2799, 3508, 5599, 7016, 10_000)
  var rng = random.new(width)
  center = middle + Vector { x: rng.float(), y: rng.float() }

  // Each side of this octagon is a little off straight or diagonal, so it drifts across the pixels.
  outward = List.filled_by(8, i => Vector { x: 1.0 }.turned(45.0 * F64(i) + rng.float()))

  // A real line is less even than this one, so it has to hold at well over the first tolerance.
  traced = traced_in(pen_scan(width, place => from_sides(place - center, outward)), tolerance: 64)
  expect traced.rings.size == 1
  expect traced.rings[0].all(corner => from_sides(corner.vector() / 10.0 - center, outward) < 1.0)
}
