// Saved drawings that couldn't be read. Each is offered to the printer until she dismisses it.
import codec
import json { Json }
import sha256 { sha256 }
import storage
import ../rules/drawing { Drawing }
import ./studio

// Before a slot saves over a text that it can't read, it copies that to this key, or to this key
// and a number.
const copies_key = "{studio.storage_key}.unread"

pub data Unreadable { key digest: Text, text: Text }

// Only digests are kept, since a second copy of a large text could fill the storage.
data Dismissed { digests: List<Text> = [] }
Dismissed is Json

var found = List<Unreadable>()

live dismissed = storage.slot("dismissed", Dismissed {})
live other_tabs = storage.watch(studio.storage_key, on.outside_change: look())

pub live offered = @found.filter(each => not @dismissed.value.digests.has(each.digest))

task look_at_start { look() }

fn look() {
  @found = []

  // The slot's own `is_unreadable` is behind when another tab has just written.
  if Storage.get(:local, studio.storage_key) is some(text)
      and json.try_decode<Drawing>(text) is none {
    add(text)
  }

  for key in reverse Storage.keys(:local) {
    if key.starts_with(copies_key) and Storage.get(:local, key) is some(text) { add(text) }
  }
}

fn add(text: Str) {
  each = Unreadable { digest: codec.hex(sha256(text)), text }
  if not @found.has(each) { @found.push(each) }
}

pub fn download(unreadable: Unreadable) {
  Files.download(Files.from_bytes("Unreadable drawing.json", "application/json", unreadable.text))
}

// The text itself stays in storage.
pub fn dismiss(unreadable: Unreadable) {
  @dismissed.change(it => it.digests.push(unreadable.digest))
}
