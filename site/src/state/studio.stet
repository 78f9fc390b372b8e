// The drawing that's open, and what's worked out from it.
import storage
import extra/undo
import ../rules/drawing {
  Change, Drawing, alters_at_most, alters_only, spares_outlines, unapproved_change,
}
import ../rules/findings { findings_in }
import ../rules/offer { Offer }
import ../rules/pattern { patterns_for }
import ../rules/printing_order { steps_for }
import ../rules/separation { separate }
import ../rules/shape { Proposal, Shape }
import ../sample

pub const storage_key = "drawing"

const copy_offset = 100

// The number goes up when another drawing is opened, whose shapes have nothing to do with these.
data Version { drawing: Drawing, drawing_number: Int }

var drawing_number = 0
var history = undo.History<Version>.new(max_steps: 200)

// This goes up whenever the drawing changes, in any tab, even if it's only put back as it was.
pub var changes = 0

live saved =
  storage.slot(storage_key, sample.loon_at_sunrise(), on.outside_change: hear_other_tab())

// Undoing past another tab's change would erase its work.
fn hear_other_tab() {
  @history.clear()
  @changes += 1
}

pub live drawing = @saved.value
pub live separation = separate(@drawing)
pub live patterns = patterns_for(@drawing, @separation)
pub live steps = steps_for(@drawing, @separation)
pub live findings = findings_in(@drawing)
pub live can_undo = @history.can_undo()
pub live can_redo = @history.can_redo()
pub live is_unsaved = @saved.has_failed

var selected_id: Int? = none

pub live selected = @drawing.shapes.first_where(shape => shape.id == @selected_id)

pub fn select(id: Int?) { @selected_id = id }

// The number of the stencil that a shape is on.
pub fn stencil_of(id: Int) -> Int {
  @patterns.first_where(pattern => pattern.has(id))?.number else 0
}

pub fn change(take wanted: Change) {
  claim before replace(next, _) {
    next.drawing_number == old @drawing_number
      and spares_outlines((old @drawing).shapes, next.drawing.shapes, wanted)
  }

  var changed = copy @drawing
  changed.apply(wanted)
  replace(Version { drawing: changed, drawing_number: @drawing_number }, none)
}

// Returns false, and changes nothing, unless the shape is still just as the artist was shown it.
pub fn alter(approved: Proposal) -> Bool {
  claim before replace(next, _) {
    next.drawing_number == old @drawing_number
      and alters_only((old @drawing).shapes, next.drawing.shapes, approved)
  }

  var changed = copy @drawing
  if not changed.approve(approved) { return false }
  replace(Version { drawing: changed, drawing_number: @drawing_number }, copy approved)
  true
}

// Returns false, and changes nothing, unless the drawing is the one that the offer was made for.
pub fn carry_out(offer: Offer) -> Bool {
  claim before replace(next, _) {
    next.drawing_number == old @drawing_number
      and offer.before == old @drawing
      and next.drawing == offer.after
  }

  if offer.before != @drawing { return false }
  replace(Version { drawing: offer.after, drawing_number: @drawing_number }, none)
  true
}

// Puts a whole other drawing in place of this one.
pub fn open(next: Drawing) {
  claim before replace(version, _) { version.drawing == next }

  replace(Version { drawing: next, drawing_number: current().drawing_number + 1 }, none)
}

// Puts a new shape on top of the stack, and selects it.
pub fn add(take shape: Shape) {
  change(:add(shape))
  select(@drawing.shapes.last()?.id)
}

pub fn duplicate(shape: Shape) {
  (across, down) = @drawing.paper.allowed_move(shape.figure, copy_offset, copy_offset)
  name = @drawing.unused_name("{shape.name} copy")
  add(Shape { ..shape, name, figure: shape.figure.slid(across, down) })
}

fn current() -> Version {
  Version { drawing: @drawing, drawing_number: @drawing_number }
}

// Makes a step that Undo can take back, unless nothing is different.
fn replace(take next: Version, approved: Proposal?) {
  proved require may_save(current(), next, approved)

  now = current()
  if next.drawing == now.drawing { return }
  save(next, approved)
  @history.record(now)
}

pub type Direction = back | forward
pub type UndoOutcome = done | no_step | needs(Proposal)

// Undoes or redoes a step, unless it would alter an outline in a way that isn't `approved`.
pub fn undo_or_redo(direction: Direction, approved: Proposal?) -> UndoOutcome {
  var next = current()
  if not step(direction, edit next) { return :no_step }

  now = current()
  if next.drawing_number == now.drawing_number
      and unapproved_change(now.drawing.shapes, next.drawing.shapes, approved) is some(needed) {
    _ = step(if direction == :back { :forward } else { :back }, edit next)
    return :needs(needed)
  }

  save(next, approved)
  :done
}

fn step(direction: Direction, edit version: Version) -> Bool {
  if direction == :back { @history.undo(edit version) } else { @history.redo(edit version) }
}

spec fn may_save(now: Version, next: Version, approved: Proposal?) -> Bool {
  next.drawing_number != now.drawing_number
    or alters_at_most(now.drawing.shapes, next.drawing.shapes, approved)
}

// This is the only way to save a drawing.
fn save(take next: Version, approved: Proposal?) {
  proved require may_save(current(), next, approved)

  @drawing_number = next.drawing_number
  @changes += 1
  @saved.set(next.drawing)
}
