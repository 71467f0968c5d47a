test "a cadence walks to the nearer home" {
  expect cadence_from(3) == [2, 1, 0]
  expect cadence_from(4) == [5, 6, 7]
  expect cadence_from(-2) == [-1, 0]
  expect cadence_from(-5) == [-6, -7]
}

test "from home or next door, a cadence circles before it lands" {
  expect cadence_from(0) == [1, -1, 0]
  expect cadence_from(1) == [-1, 0]
  expect cadence_from(-1) == [1, 0]
}

test "from the high ti, neither ending goes above the keys" {
  expect cadence_from(6) == [5, 7]
  expect question_from(6, :up_to_sol) == [2, 3, 4]
}

test "a question is asked in the nearer octave" {
  expect question_from(-1, :up_to_sol) == [2, 3, 4]
  expect question_from(-2, :up_to_sol) == [-5, -4, -3]
}

test "every question gets its turn" {
  var asked = Set<Question>(), question = Question.up_to_sol
  for _ in Question.all {
    _ = asked.add(question)
    question = question_after(question)
  }

  expect asked.size == 4
}
