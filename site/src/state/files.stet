// Starts, opens and saves whole drawings.
import browser
import json
import widgets/dialog
import widgets/toasts
import ../rules/drawing { Drawing }
import ../sample
import ./reshaping
import ./screens
import ./studio
import ./tracing

// None of these is in the browser's storage.
live has_unsaved_work = reshaping.has_work or tracing.can_close or studio.is_unsaved

task keep_work_on_leaving {
  // A field reports what was typed once it has lost the focus. A phone may only send `pagehide`.
  window.on_pagehide(_ => document.active_element?.blur())
  window.on_beforeunload(_ => document.active_element?.blur())

  // This comes after that, so it knows whether the typing could be saved. Importing `router` for
  // its `ask_before_leaving` would cancel the question about opening a file.
  window.on_beforeunload(event => if @has_unsaved_work { event.prevent_default() })
}

pub fn save() {
  name = if studio.drawing.title.is_empty() { "Untitled print" } else { studio.drawing.title }
  Files.download(Files.from_bytes("{name}.json", "application/json", json.encode(studio.drawing)))
}

pub action open(file: File) {
  queue if running

  text = await Files.read_text(file) else ""
  opened = drawing_in(text) else return toasts.show(
    "{Files.name(file)} isn't a drawing that this page saved.",
    kind: :error,
  )

  await switch_to(opened)
}

// Each of a drawing's fields has a default, so any JSON object could pass for an empty one.
fn drawing_in(text: Str) -> Drawing? {
  if json.try_decode<json.Tree>(text)?.get("shapes") is none { return none }
  json.decode_strict<Drawing>(text) catch _ { none }
}

// The paper and the limits belong to the workshop, so they carry over to a new drawing.
pub action start_new() {
  skip if running

  var blank = Drawing()
  blank.apply(:set_paper(studio.drawing.paper))
  blank.apply(:set_limits(studio.drawing.limits))
  await switch_to(blank)
}

pub action open_sample() {
  skip if running

  await switch_to(sample.loon_at_sunrise())
}

fn switch_to(next: Drawing) {
  has_work = not studio.drawing.shapes.is_empty() and studio.drawing != sample.loon_at_sunrise()
  if (has_work or reshaping.has_work) and not await confirm_replacing() { return }

  reshaping.discard()
  tracing.choose(:move)
  studio.select(none)
  studio.open(next)
  screens.show(:layout)
}

fn confirm_replacing() -> Bool {
  await dialog.confirm(
    "Replace the drawing that's open?",
    detail: "The page keeps one drawing. To come back to this one later, save it to a file first.",
    accept: "Replace it",
    is_destructive: true,
  )
}
