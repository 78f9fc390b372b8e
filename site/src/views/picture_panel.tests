import test_tabs { BrowserTab, becomes_true, css, open_tab }
import ../helpers { scan }
import ../steps { add_picture, click_at, enter, lies_at, open_with, saved, stack }

with test_tabs

const picture = css(".picture")

fn open_scan() -> BrowserTab {
  tab = open_with([])
  add_picture(tab, scan())
  tab
}

test "a picture fits the paper, can be sized, and stays until it's removed" {
  tab = open_scan()
  expect tab.attribute(picture, "width") == "420" and tab.attribute(picture, "height") == "300"
  enter(tab, "Picture width", "210")
  enter(tab, "Picture left", "-20")
  tab.reload()
  expect becomes_true(5s, () => tab.is_visible(picture))
  expect tab.attribute(picture, "x") == "-20" and tab.attribute(picture, "height") == "150"
  tab.click("Remove the picture")
  expect tab.stored_file("picture/file") is none and not tab.is_visible(picture)
}

test "a file that isn't a picture leaves the old one in place" {
  tab = open_scan()
  tab.add_file("notes.txt", "text/plain", "Hello".bytes)
  tab.drop_files(css(".worktable"), ["notes.txt"])
  expect becomes_true(5s, () => tab.is_visible("notes.txt couldn't be read as a picture."))
  expect tab.is_visible(picture)
}

test "another tab gets the picture too" {
  (tab, other) = (open_with([]), open_tab("/"))
  tab.add_file("scan.bmp", "image/bmp", scan())
  tab.drop_files(css(".worktable"), ["scan.bmp"])
  expect becomes_true(5s, () => other.is_visible(picture))
}

test "the wand traces each patch once, in the nearest ink" {
  tab = open_scan()
  tab.click("Wand")
  for (x, y) in [(70, 70), (300, 70), (180, 180)] { click_at(tab, x, y) }
  expect stack(tab) == ["Blue 1 1", "Red 1 1"] and tab.is_visible("Loose center in Red 1")
  expect lies_at(saved(tab).shapes[0].figure, 50, 50, 200, 200)
  expect lies_at(saved(tab).shapes[1].figure, 250, 50, 400, 100)
}

test "the wand can leave out centers and keep the chosen ink" {
  tab = open_scan()
  tab.click("Wand")
  for control in ["Trace the centers too", "Pick the nearest ink", "Green"] { tab.click(control) }
  click_at(tab, 70, 70)
  expect stack(tab) == ["Green 1 1"] and tab.is_visible("No loose centers or fragile strips.")
}

test "the wand asks for a picture" {
  tab = open_with([])
  tab.click("Wand")
  click_at(tab, 70, 70)
  expect tab.is_visible("The wand needs a picture of the artist's drawing.")
}
