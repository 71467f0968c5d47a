import ./exchange { answer }
import ./helpers { degrees_of, duet_of, notes_of, play_round, random_duet, steps_of }

fn last_credit(phrases: [Str]) -> Credit? {
  duet_of(phrases).rounds[phrases.size - 1].exchange.credit
}

test "the high do is no stand-in for the low one" {
  expect last_credit(["do", "do", "mi do re"]) == Credit.question
  expect last_credit(["do", "do", "mi DO re"]) is none
}

test "a question needs all three of its keys, and closes with the next exchange" {
  expect last_credit(["do", "mi fa"]) is none
  expect last_credit(["do", "la", "mi fa sol"]) is none
}

test "a question can be taken up from its last note" {
  // "do" is answered by three echoes of one note, and then the question.
  (heard, credit) = each((5, none), (6, some(Credit.question)))
  var duet = duet_of([])
  play_round(edit duet, notes_of("do"), heard: heard)
  play_round(edit duet, notes_of("mi fa sol"))
  expect duet.rounds[1].exchange.credit == credit
}

test "a very long phrase opens with the first note that he answers" {
  rest = " re".repeat(21)
  expect last_credit(["do", "la mi fa sol" + rest]) == Credit.question
  expect last_credit(["do", "mi fa sol la" + rest]) is none
}

test "a theme is named for the exchange that first borrowed it, even if he gave way" {
  var duet = duet_of(["la"])
  play_round(edit duet, notes_of("do fa re"), heard: 1)
  for phrase in ["re sol mi", "mi la fa fa"] {
    play_round(edit duet, notes_of(phrase))
    expect duet.rounds.last()?.exchange.credit == Credit.theme(1, 3)
  }
}

test "a pair is no theme, and nor is an opening that he didn't borrow" {
  expect last_credit(["sol mi sol mi", "sol mi re"]) is none
  expect last_credit(["do fa re la la la la", "do fa re"]) is none
}

// README.md's rules, slowly, with none of memory.stet's code. A theme is looked up by its steps.
test "each credit, and what he borrows, is what a slow model says" (seed: u32) {
  var themes = Map<List<Int>, Int>(), question: List<Int>? = none
  for i, round in random_duet(seed).rounds {
    exchange = round.exchange
    call = exchange.call
    var credit: Credit? = none
    for size in 3..=call.size {
      if themes.get(steps_of(call[..size])) is some(first) { credit = :theme(first, size) }
    }

    if question == degrees_of(call[..min(3, call.size)]) { credit = :question }
    expect exchange.credit == credit

    forgetful = answer(call, i, :up_to_sol).motif
    if forgetful.earlier.is_empty() and credit is some(earned) {
      expect exchange.shape() == call[..earned.size()]
    } else {
      expect exchange.motif == forgetful
    }

    if exchange.shape().size >= 3 { _ = themes.get_or_insert(steps_of(exchange.shape()), i) }
    ending = degrees_of(exchange.reply[exchange.reply.size - 3..]).map(degree => (degree + 7) % 7)
    question = if ending[2] != 0 and round.cut_at is none { ending } else { none }
  }
}

test "the random duets earn every kind of credit" {
  credits = List
    .filled_by(40, seed => random_duet(u32(seed)))
    .flat_map(duet => duet.rounds.filter_map(round => round.exchange.credit))
  expect credits.count(credit => credit is :question) >= 20
  expect credits.count(credit => credit is :theme(_, 3)) >= 20
  expect credits.count(credit => credit is :theme(_, 4) | :theme(_, 5)) >= 20
}
