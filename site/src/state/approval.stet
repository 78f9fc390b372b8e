// Every change to an outline is shown to the artist first.
import widgets/toasts
import ../rules/question { Question }
import ../rules/shape { Proposal }
import ./studio { Direction }

var question = Question()

pub live choices = @question.choices

// Asks about these alternatives, and makes the one that's approved. Returns whether one was made.
pub fn seek(alternatives: List<Proposal>) -> Bool {
  proposal = await ask_artist(alternatives) else return false
  if studio.alter(proposal) { return true }
  say_too_late()
  false
}

// Undoes or redoes a step, and asks first if that would alter an outline.
pub action undo_or_redo(direction: Direction) {
  skip if running

  :needs(proposal) = studio.undo_or_redo(direction, none) else return
  approved = await ask_artist([proposal]) else return
  if studio.undo_or_redo(direction, approved) is not :done { say_too_late() }
}

fn say_too_late() {
  toasts.show("The shape has changed in the meantime, so nothing was done.", kind: :warning)
}

fn ask_artist(alternatives: List<Proposal>) -> Proposal? {
  // What comes back is one of these alternatives, and was the answer once they had been shown.
  claim if result is some(proposal) { alternatives.has(proposal) }
  claim result is none or Question.take_answer returned result
  claim before Question.take_answer(_) { Question.ask(_, alternatives) called }

  if @question.is_open() { return none }
  @question.ask(alternatives)
  await until not @question.is_open()
  proposal = try @question.take_answer()
  if alternatives.has(proposal) { proposal } else { none }
}

pub fn approve(proposal: Proposal) { @question.approve(proposal) }
pub fn decline() { @question.decline() }
