const meadow = Question { walk: 7, hillside: :meadow, locked_arrow: none }

const questions = [
  meadow,
  Question { ..meadow, walk: 8 },
  Question { ..meadow, hillside: :iron },
  Question { ..meadow, locked_arrow: 252 },
]

fn lying_at(place: Int, question: Question = meadow) -> Attempt<Int> {
  Attempt { question, arrow: 252, pick: none, place }
}

test "moves come back newest first, however many there are" {
  var moves = Moves<Int>.new()
  for place in 0..5000 { moves.note(lying_at(place), lying_at(place + 1)) }
  for place in reverse 0..5000 {
    expect moves.take_back(lying_at(place + 1)) == lying_at(place)
  }

  expect not moves.can_take_back(meadow) and moves.take_back(lying_at(0)) is none
}

test "what changes nothing, or ends on another question, is no move" {
  var moves = Moves<Int>.new()
  moves.note(lying_at(1), lying_at(1, question: each(questions)))
  expect not questions.any(question => moves.can_take_back(question))
}

test "a move can't be taken back on another walk or hillside, or after the lock" {
  other = each(questions[1..])
  var moves = Moves<Int>.new()
  moves.note(lying_at(1), lying_at(2))
  expect moves.take_back(lying_at(2, question: other)) is none
  moves.note(lying_at(2, question: other), lying_at(3, question: other))
  expect moves.take_back(lying_at(3, question: other)) == lying_at(2, question: other)
  expect not questions.any(question => moves.can_take_back(question))
}
