import ./helpers { duet_of, notes_of, play_round }

fn last_credit(phrases: [Str]) -> Credit? {
  duet_of(phrases).rounds[phrases.size - 1].exchange.credit
}

test "the high do is no stand-in for the low one" {
  expect last_credit(["do", "do", "mi do re"]) == Credit.question
  expect last_credit(["do", "do", "mi DO re"]) is none
}

test "a question needs all three of its keys, and closes with the next exchange" {
  expect last_credit(["do", "mi fa"]) is none
  expect last_credit(["do", "la", "mi fa sol"]) is none
}

test "a question can be taken up from its last note" {
  // "do" is answered by three echoes of one note, and then the question.
  (heard, credit) = each((5, none), (6, some(Credit.question)))
  var duet = duet_of([])
  play_round(edit duet, notes_of("do"), heard: heard)
  play_round(edit duet, notes_of("mi fa sol"))
  expect duet.rounds[1].exchange.credit == credit
}

test "a very long phrase opens with the first note that he answers" {
  rest = " re".repeat(21)
  expect last_credit(["do", "la mi fa sol" + rest]) == Credit.question
  expect last_credit(["do", "mi fa sol la" + rest]) is none
}
