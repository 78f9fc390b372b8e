import test_tabs { BrowserTab, becomes_true, css }
import ../helpers { scan }
import ../steps { enter, open_with }

with test_tabs

const picture = css(".picture")

fn open_scan() -> BrowserTab {
  tab = open_with([])
  tab.add_file("scan.bmp", "image/bmp", scan())
  tab.drop_files(css(".worktable"), ["scan.bmp"])
  expect becomes_true(5s, () => tab.is_visible(picture))
  tab
}

test "a picture fits the paper, can be sized, and stays until it's removed" {
  tab = open_scan()
  expect tab.attribute(picture, "width") == "420" and tab.attribute(picture, "height") == "300"
  enter(tab, "Picture width", "210")
  enter(tab, "Picture left", "-20")
  tab.reload()
  expect becomes_true(5s, () => tab.is_visible(picture))
  expect tab.attribute(picture, "x") == "-20" and tab.attribute(picture, "height") == "150"
  tab.click("Remove the picture")
  expect tab.stored_file("picture/file") is none and not tab.is_visible(picture)
}

test "a file that isn't a picture leaves the old one in place" {
  tab = open_scan()
  tab.add_file("notes.txt", "text/plain", "Hello".bytes)
  tab.drop_files(css(".worktable"), ["notes.txt"])
  expect becomes_true(5s, () => tab.is_visible("notes.txt couldn't be read as a picture."))
  expect tab.is_visible(picture)
}
