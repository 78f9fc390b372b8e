// A new outline for a shape is worked out on a draft, and the shape itself waits for approval.
import extra/undo
import widgets/toasts
import ../geometry/figure { Figure }
import ../geometry/reshape { Transform, transformed }
import ../geometry/ring { Ring }
import ../rules/shape { Shape }
import ./approval
import ./studio
import ./tracing

// `shape` is as it was when the draft began.
pub data Draft { shape: Shape, rings: List<Ring> }

pub var draft: Draft? = none
var history = undo.History<Draft?>.new()

pub live can_undo = @history.can_undo()
pub live can_redo = @history.can_redo()
pub live has_work = @draft is not none and @can_undo

// This is none while the draft crosses itself.
pub live figure = Figure.of(@draft?.rings else [])
pub live is_ready = @figure is not none and @figure != @draft?.shape.figure

pub fn begin(shape: Shape) {
  tracing.choose(:move)
  @history.clear()
  @draft = Draft { shape, rings: shape.figure.rings }
}

pub fn discard() { @draft = none }

pub fn redraw(rings: [Ring]) {
  shape = @draft?.shape else return
  next = Draft { shape, rings: rings.map(line => studio.drawing.paper.confine(line)) }
  @history.change(edit @draft, it => it = next)
}

pub fn transform(how: Transform) {
  rings = @draft?.rings else return
  paper = studio.drawing.paper
  match transformed(rings, how, paper.width, paper.height) {
    some(changed) => redraw(changed)
    none => toasts.show("The shape wouldn't fit on the paper.", kind: :warning)
  }
}

pub fn undo_step() { @history.undo(edit @draft) }
pub fn redo_step() { @history.redo(edit @draft) }

// A draft that's turned down stays open, to be worked on some more.
pub action submit() {
  skip if running

  shape = @draft?.shape else return
  if await approval.seek([shape.propose(:reshaped, @figure else return)]) { discard() }
}
