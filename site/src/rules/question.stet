// What the artist has been asked, and what the answer was.
import ./shape { Proposal }

pub type Question {
  // The alternatives that are being shown. It's empty unless a question is open.
  pub readonly choices: List<Proposal> = [],
  pub readonly approved: Proposal? = none,
}
  // Nothing but `approve` can turn the answer into a yes.
  claim every method except [approve] { @approved is none or @approved == old @approved }

pub fn Question.new() -> Question {
  claim result.approved is none

  Question {}
}

pub fn Question.is_open(self) -> Bool { not @choices.is_empty() }

// An earlier yes doesn't carry over to a new question.
pub fn Question.ask(edit self, alternatives: List<Proposal>) {
  claim @choices == alternatives and @approved is none

  (@choices, @approved) = (alternatives, none)
}

// Does nothing unless this is one of the alternatives that are being shown.
pub fn Question.approve(edit self, proposal: Proposal) {
  claim if old @choices.has(proposal) {
    @approved == proposal and @choices.is_empty()
  } else {
    self == old self
  }

  if @choices.has(proposal) { (@choices, @approved) = ([], proposal) }
}

pub fn Question.decline(edit self) {
  claim @choices.is_empty() and @approved is none

  (@choices, @approved) = ([], none)
}

// A yes can only be had once.
pub fn Question.take_answer(edit self) -> Proposal? {
  claim result == old @approved and @approved is none

  @approved.take()
}
