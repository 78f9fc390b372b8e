import ../helpers { block_mm, frame }

fn to_width(width: Int) -> Proposal {
  Proposal {
    shape_id: 1,
    alteration: :reshaped,
    before: frame(0, 0),
    after: block_mm(0, 0, width, 60),
  }
}

test "a yes is for one of the alternatives that were shown, and is had once" {
  var question = Question()
  question.ask([to_width(10), to_width(20)])
  question.approve(to_width(30))
  expect question.is_open() and question.approved is none
  question.approve(to_width(20))
  expect not question.is_open() and question.take_answer() == to_width(20)
  expect question.take_answer() is none
}

test "a yes that nobody waited for doesn't answer the next question" {
  var question = Question()
  question.ask([to_width(10)])
  question.approve(to_width(10))
  question.ask([])
  expect question.take_answer() is none
}

test "a yes that comes after a no is too late" {
  var question = Question()
  question.ask([to_width(10)])
  question.decline()
  question.approve(to_width(10))
  expect question.take_answer() is none
}
