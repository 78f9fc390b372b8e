import random
import test_tabs { BrowserTab, css, open_tab, role }
import ../helpers { block_mm, bmp, frame }
import ../rules/ink { blue, red }
import ../steps { add_picture, click_at, enter, hold_along, lies_at, open_with, saved, stack }

with test_tabs

fn open_seal() -> BrowserTab {
  tab = open_with([
    ("Seal", red, block_mm(50, 50, 40, 40)),
    ("Floe", blue, block_mm(200, 50, 40, 40)),
  ])
  tab.click("Seal")
  tab
}

test "keys nudge, copy and delete the selected shape, and undo each" {
  tab = open_seal()
  for key in ["right", "right", "up"] { tab.press(key) }
  expect saved(tab).shapes[0].figure == block_mm(52, 49, 40, 40)
  tab.press("d")
  expect saved(tab).shapes[2].figure == block_mm(62, 59, 40, 40)
  tab.press("delete")
  expect stack(tab) == ["Floe 1", "Seal 1"]
  tab.press("ctrl+z")
  expect stack(tab).size == 3
  tab.press("ctrl+shift+z")
  expect stack(tab).size == 2
}

test "keys that are meant for a field or for the stack leave the shape where it is" {
  tab = open_seal()
  for key in ["left", "delete", "d"] { tab.press_in("Name of the shape", key) }
  tab.click("Move Seal")
  for key in ["up", "enter"] { tab.press(key) }
  expect saved(tab).shapes.map(shape => shape.figure)
    == [block_mm(200, 50, 40, 40), block_mm(50, 50, 40, 40)]
}

// The wand has traced a red square from 50 to 150 mm each way, and so selected it.
fn open_traced() -> BrowserTab {
  tab = open_with([])
  add_picture(tab, bmp(84, 60, (x, y) => {
    if 10 <= x < 30 and 10 <= y < 30 { [42, 58, 196] } else { [255, 255, 255] }
  }))

  tab.click("Wand")
  click_at(tab, 100, 100)
  tab
}

const toolbar_mixer = css(".toolbar [aria-label='Mix an ink']")

test "a slider or a color well gets the arrows and Delete, and the shape stays where it was traced" {
  tab = open_traced()
  traced = saved(tab)
  expect lies_at(traced.shapes[0].figure, 50, 50, 150, 150) and tab.is_visible("Name of the shape")
  for _ in 0..5 { tab.press_in("Wand's tolerance", "right") }
  expect tab.value("Wand's tolerance") == "53"
  tab.press_in("Showing", "left")
  expect tab.value("Showing") == "59"
  tab.click(toolbar_mixer)
  for key in ["right", "delete"] { tab.press_in("Color", key) }
  expect saved(tab) == traced
}

// Tab finds the controls, and the list of commands gives the keys, so new ones are tried too.
test "no key that's pressed in any slider or color well moves or deletes a shape" {
  set_time_limit(3m)
  controls = "input:is([type=range], [type=color])"
  keys = all()
      .filter(command => command.id is not :undo | :redo | :escape | :use(_) | :duplicate)
      .map(command => Text(command.keys))
    + ["home", "end", "pageup", "pagedown", "shift+left", "shift+delete"]

  tab = open_traced()
  traced = saved(tab)
  (tool, mixer) = each(("Wand", ".toolbar"), ("Wand", ".right"), ("Move", ".right"))
  tab.click(tool)
  tab.click(css("{mixer} [aria-label='Mix an ink']"))
  var untried = tab.count(css(controls))
  expect untried >= 2
  for _ in 0..100 {
    if untried == 0 { break }
    tab.press("tab")
    if tab.count(css("{controls}:focus")) == 0 { continue }
    untried -= 1
    for key in keys {
      tab.press(key)
      expect saved(tab) == traced
    }
  }

  expect untried == 0
}

test "the keys that a slider has no use for still work while it has the focus" {
  tab = open_traced()
  for (key, count) in [("d", 2), ("ctrl+z", 1)] {
    tab.press_in("Showing", key)
    expect stack(tab).size == count
  }

  tab.press_in("Showing", "o")
  expect tab.attribute("Oval", "aria-pressed") == "true"
}

test "a click on the paper takes the keys back from a slider" {
  tab = open_with([("Seal", red, block_mm(100, 100, 80, 40))])
  add_picture(tab, bmp(84, 60, (_, _) => [255, 255, 255]))
  tab.focus("Showing")
  click_at(tab, 140, 120)
  tab.press("right")
  expect saved(tab).shapes[0].figure == block_mm(101, 100, 80, 40) and tab.value("Showing") == "60"
  tab.press("delete")
  expect saved(tab).shapes.is_empty()
}

test "Escape gives up a drag, and then the selection" {
  tab = open_seal()
  hold_along(tab, [(70, 70), (120, 120)])
  tab.press("escape")
  tab.pointer_up()
  expect tab.is_disabled("Undo") and tab.is_visible("Name of the shape")
  tab.press("escape")
  expect not tab.is_visible("Name of the shape")
}

test "Undo takes back a point of an open line, and not the last shape" {
  tab = open_with([])
  tab.press("p")
  for (x, y) in [(50, 50), (150, 50), (100, 120)] { click_at(tab, x, y) }
  tab.press("c")
  for (x, y) in [(250, 50), (350, 50), (300, 120)] { click_at(tab, x, y) }
  expect tab.is_enabled("Close the line")
  tab.click("Undo")
  expect tab.is_disabled("Close the line") and stack(tab) == ["Black 1 1"]
}

test "a draft has its own Undo, and isn't lost to Escape or Delete" {
  tab = open_seal()
  tab.click("Reshape or turn")
  tab.click("Larger")
  for key in ["escape", "delete", "f"] { tab.press(key) }
  expect tab.is_visible("The draft is 44 × 44 mm.") and saved(tab).shapes.size == 2
  tab.click("Printing order")
  expect tab.is_disabled("Undo")
  tab.click("Layout")
  tab.click("Undo")
  expect tab.is_visible("The draft is 40 × 40 mm.") and tab.is_disabled("Undo")
}

fn open_filled_ring() -> BrowserTab {
  tab = open_with([("Ring", red, frame(10, 10))])
  tab.click("Fill in A")
  tab.click("The artist approves")
  tab
}

test "Undo and Redo ask the artist before they change an outline" {
  tab = open_filled_ring()
  for (button, question, before, after) in [
    ("Undo", "Go back to the last outline of Ring?", block_mm(10, 10, 60, 60), frame(10, 10)),
    ("Redo", "Fill in a center of Ring?", frame(10, 10), block_mm(10, 10, 60, 60)),
  ] {
    tab.click(button)
    expect saved(tab).shapes[0].figure == before and tab.is_visible(question)
    tab.click("Leave it as it is")
    expect saved(tab).shapes[0].figure == before
    tab.click(button)
    tab.click("The artist approves")
    expect saved(tab).shapes[0].figure == after and tab.is_disabled(button)
  }
}

test "Undo asks before it puts back a change that the artist took back" {
  tab = open_filled_ring()
  tab.click("Ring")
  tab.click("Take back the last")
  tab.click("The artist approves")
  tab.press("ctrl+z")
  expect tab.is_visible("Fill in a center of Ring?")
  expect saved(tab).shapes[0].figure == frame(10, 10)
}

test "Undo doesn't ask about a move, or about going back to another drawing" {
  tab = open_filled_ring()
  tab.click("Ring")
  enter(tab, "From the left", "50")
  tab.click("How it works")
  tab.click("Open the sample")
  tab.click("Replace it")
  for figure in [block_mm(50, 10, 60, 60), block_mm(10, 10, 60, 60)] {
    tab.click("Undo")
    expect saved(tab).shapes.map(shape => shape.figure) == [figure]
  }

  tab.click("Undo")
  expect tab.count(role(:dialog)) == 1
}

test "an Undo that's approved lapses if another tab changes the drawing first" {
  tab = open_filled_ring()
  tab.click("Undo")
  enter(open_tab("/"), "Title of the print", "Ring")
  tab.click("The artist approves")
  expect tab.is_visible("The shape has changed in the meantime, so nothing was done.")
  expect saved(tab).title == "Ring" and saved(tab).shapes[0].figure == block_mm(10, 10, 60, 60)
}

test "the help lists the keys" {
  tab = open_seal()
  tab.click("How it works")
  tab.click("Keys")
  expect tab.has_text(css("dl.shortcuts"), "Freehand tool")
}

// Presses keys and buttons at random, but none that takes work back, and says no to any question.
fn wander(tab: BrowserTab, seed: Int) {
  var rng = random.new(seed)
  keys = all().filter(command => command.id is not :undo | :remove_point).map(each => each.keys)
  names = Tool.all.map(tool => Text(tool.label))
    + ["Trace a center", "Cancel", "Reshape or turn", "Ask the artist…", "New drawing"]
  targets = names.map(name => role(:button, name))
    + screens.Screen.all.map(screen => role(:tab, screen.label))
    + [css(".left:not([inert]) [aria-label=Sun]")]

  for _ in 0..8 {
    target = targets[rng.below(targets.size)]
    if rng.chance(0.3) {
      tab.press(keys[rng.below(keys.size)].replace("mod", "ctrl"))
    } else if tab.is_visible(target) and tab.is_enabled(target) {
      tab.click(target)
    }

    if tab.count(css("dialog")) > 0 { tab.press("escape") }
  }

  tab.click("Layout")
}

test "whatever is pressed, a draft stays until it's discarded, and isn't left unasked" {
  set_time_limit(3m)
  tab = open_tab("/")
  for button in ["Sun", "Reshape or turn", "Larger"] { tab.click(button) }
  wander(tab, each(0..8))
  expect tab.is_visible("The draft is 88 × 88 mm.")
  tab.reload()
  expect tab.browser_messages() == ["Leave site?"]
}

test "whatever is pressed, a line of points is still there, or can be had back" {
  set_time_limit(3m)
  tab = open_with([("Sun", red, block_mm(50, 50, 40, 40))])
  tab.click("Points")
  for (x, y) in [(150, 50), (250, 50), (250, 120), (150, 120)] { click_at(tab, x, y) }
  dots = css(".dots:not(.first, .small)")
  traced = tab.attribute(dots, "d")
  wander(tab, each(0..8))
  if tab.is_visible("Discard") { tab.click("Discard") }
  tab.click("Points")
  if tab.is_enabled("Bring back the last line") { tab.click("Bring back the last line") }
  expect traced != "" and tab.attribute(dots, "d") == traced
  tab.reload()
  expect tab.browser_messages() == ["Leave site?"]
}
