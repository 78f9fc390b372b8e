import json
import random
import test_tabs { BrowserTab, css, open_tab, wait }
import ../sample
import ../steps { enter, open_stored, saved }

with test_tabs

const notice = "The saved drawing couldn't be read, so the sample was opened in its place."

test "a saved drawing that can't be read is offered until that's dismissed" {
  whole = json.encode(sample.loon_at_sunrise()).replace("Loon at Sunrise", "ᑐᓪᓕᒃ")
  cut_off = whole.first_bytes(whole.size - 9)
  tab = open_stored(cut_off)
  expect tab.value("Title of the print") == "Loon at Sunrise"
  expect tab.texts(css(".unreadable p")) == [notice]

  tab.click("Sun")
  enter(tab, "From the left", "50")
  tab.reload()
  tab.click("Download its text")
  expect tab.downloads().map(file => file.body) == [cut_off.bytes.list()]

  tab.click("Dismiss")
  tab.reload()
  tab.click("Sun")
  expect not tab.is_visible(notice) and tab.value("From the left") == "50.0"
}

test "a first visit has no notice, and nor has the next" {
  tab = open_tab("/")
  expect not tab.is_visible(notice)
  enter(tab, "Title of the print", "Seal")
  tab.reload()
  expect not tab.is_visible(notice) and saved(tab).title == "Seal"
}

// The last is good JSON, but its paper is too small.
const damaged: List<Text> = ["", " not\r\nJSON ", `{"title":"ᑐᓪᓕᒃ`, `{"paper":{"width":1}}`]

// Downloads the text of each notice, from the top down.
fn offered(tab: BrowserTab) -> List<Text> {
  earlier = tab.downloads().size
  for i in 0..tab.count(css(".unreadable")) {
    tab.click(css(".unreadable:nth-child({i + 1}) button", text: "Download its text"))
  }

  wait(2s)
  tab.downloads()[earlier..].map(file => file.text())
}

test "whatever happens in two tabs, each text that couldn't be read is offered until it's dismissed" {
  set_time_limit(3m)
  var rng = random.new(each(0..12))
  first = damaged[rng.below(damaged.size)]
  tabs = [open_stored(first), open_tab("/")]
  var met: List<Text> = [first], dismissed = List<Text>()

  for step in 0..12 {
    for tab in tabs {
      expect offered(tab).sorted() == met.filter(text => not dismissed.has(text)).sorted()
    }

    tab = tabs[rng.below(2)]
    match rng.below(5) {
      0 => tab.reload()
      1 => enter(tab, "Title of the print", "Edit {step}")
      2 => if offered(tab).first() is some(text) {
        tab.click(css(".unreadable:first-child button", text: "Dismiss"))
        dismissed.push(text)
      }
      3 => {
        tab.set_storage_full(true)
        enter(tab, "Title of the print", "Unsaved {step}")
        tab.set_storage_full(false)
      }
      else => {
        enter(tab, "Title of the print", "Damaged {step}")
        text = damaged[rng.below(damaged.size)]
        tab.store(:local, "drawing", text)
        if not met.has(text) { met.push(text) }
      }
    }
  }
}
