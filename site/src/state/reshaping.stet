// A new outline for a shape is worked out on a draft, and the shape itself waits for approval.
import extra/undo
import widgets/toasts
import ../geometry/figure { Figure }
import ../geometry/reshape { Transform, transformed }
import ../rules/draft { Draft }
import ../rules/shape { Shape }
import ./approval
import ./studio
import ./tracing

// Each version stays where it was made, and is only seen through `draft`, which follows the shape.
var version: Draft? = none
var history = undo.History<Draft?>.new()

pub live draft = @version.map(made => made.following(studio.drawing))
pub live can_undo = @history.can_undo()
pub live can_redo = @history.can_redo()
pub live has_work = @draft is not none and @can_undo

// This is none while the draft crosses itself.
pub live figure = Figure.of(@draft?.rings else [])
pub live fits = @draft is some(shown) and shown.fits(studio.drawing.paper)
pub live is_ready = @fits and @figure is not none and @figure != @draft?.shape.figure

pub fn begin(shape: Shape) {
  tracing.choose(:move)
  @history.clear()
  @version = Draft { shape, rings: shape.figure.rings }
}

pub fn discard() { @version = none }

pub fn redraw(next: Draft) {
  if @draft is none or @draft == next { return }
  @history.change(edit @version, it => it = next)
}

pub fn transform(how: Transform) {
  shown = @draft else return
  paper = studio.drawing.paper
  match transformed(shown.rings, how, paper.width, paper.height, shift: shown.shift()) {
    some(rings) => redraw(Draft { shape: shown.shape, rings })
    none => toasts.show("The shape wouldn't fit on the paper.", kind: :warning)
  }
}

pub fn undo_step() { @history.undo(edit @version) }
pub fn redo_step() { @history.redo(edit @version) }

// A draft that's turned down stays open, to be worked on some more.
pub action submit() {
  skip if running

  if not @is_ready { return }
  shape = @draft?.shape else return
  if await approval.seek([shape.propose(:reshaped, @figure else return)]) { discard() }
}
