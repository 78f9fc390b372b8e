// The offer of a stack that takes fewer stencils, from the search to the printer's answer.
import worker
import widgets/toasts
import ../rules/offer { Offer, look_for_saving }
import ./studio

pub var offer: Offer? = none

// How many changes the drawing had had when the search began.
var changes_then = 0

pub action look() {
  skip if running

  loop {
    @changes_then = studio.changes
    (drawing, count) = (studio.drawing, studio.separation.stencils.size)
    outcome =
      await worker.run(() => look_for_saving(drawing, count)) else look_for_saving(drawing, count)

    // An answer about an earlier drawing is no use, so the search starts again.
    if studio.changes != @changes_then { continue }
    match outcome {
      :saving(found) => @offer = found
      :no_saving(true) => toasts.show("No saving was found. No allowed stack takes fewer stencils.")
      :no_saving(false) =>
        toasts.show("No saving was found, though not every stack could be tried.")
    }

    return
  }
}

pub fn accept() {
  accepted = @offer.take() else return
  if studio.changes == @changes_then and studio.carry_out(accepted) { return }
  toasts.show("The drawing has changed since that offer, so nothing was restacked.", kind: :warning)
}

pub fn cancel() { @offer = none }
