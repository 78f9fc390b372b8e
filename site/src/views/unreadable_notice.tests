import json
import test_tabs { BrowserTab, css, open_blank_tab, open_tab }
import ../sample
import ../steps { enter, saved }

with test_tabs

const notice = "The saved drawing couldn't be read, so the sample was opened in its place."

fn open_stored(text: Str) -> BrowserTab {
  tab = open_blank_tab()
  tab.store(:local, "drawing", text)
  tab.visit("/")
  tab
}

test "a saved drawing that can't be read is offered until that's dismissed" {
  whole = json.encode(sample.loon_at_sunrise()).replace("Loon at Sunrise", "ᑐᓪᓕᒃ")
  cut_off = whole.first_bytes(whole.size - 9)
  tab = open_stored(cut_off)
  expect tab.value("Title of the print") == "Loon at Sunrise"
  expect tab.texts(css(".unreadable p")) == [notice]

  tab.click("Sun")
  enter(tab, "From the left", "50")
  tab.reload()
  tab.click("Download its text")
  expect tab.downloads().map(file => file.body) == [cut_off.bytes.list()]

  tab.click("Dismiss")
  tab.reload()
  tab.click("Sun")
  expect not tab.is_visible(notice) and tab.value("From the left") == "50.0"
}

test "a first visit has no notice, and nor has the next" {
  tab = open_tab("/")
  expect not tab.is_visible(notice)
  enter(tab, "Title of the print", "Seal")
  tab.reload()
  expect not tab.is_visible(notice) and saved(tab).title == "Seal"
}
