// Every change to an outline is shown to the artist first.
import widgets/toasts
import ../rules/shape { Proposal }
import ./studio

// The alternatives that are being shown. It's empty unless a question is open.
pub var choices = List<Proposal>()
var chosen: Proposal? = none

// Asks about these alternatives, and makes the one that's approved. Returns whether one was made.
pub fn seek(alternatives: List<Proposal>) -> Bool {
  proposal = await ask_artist(alternatives) else return false
  var changed = copy studio.drawing
  if not changed.approve(proposal) {
    toasts.show("The shape has changed in the meantime, so nothing was done.", kind: :warning)
    return false
  }

  studio.replace(changed)
  true
}

pub fn ask_artist(alternatives: List<Proposal>) -> Proposal? {
  if not @choices.is_empty() { return none }
  @choices = alternatives
  await until @choices.is_empty()
  @chosen.take()
}

pub fn answer(approved: Proposal?) {
  @chosen = approved
  @choices = []
}
