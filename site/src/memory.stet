// What the Maestro remembers of a duet, and the credit that a phrase earns by opening with it.
import ./exchange { Credit, Exchange }
import ./phrase { Note, Phrase }
import ./scale { within_reach }

// A shape that he has borrowed is a theme if it has at least this many notes.
pub const shortest_theme = 3

// If the Maestro gave way, `cut_at` is how many notes of his reply he had played.
pub data Round { exchange: Exchange, cut_at: Int? = none }

// The keys of the question that these rounds end on, if they do and he didn't give way.
pub fn last_question(rounds: [Round]) -> List<Int>? {
  claim (result is not none) == ends_on_question(rounds)
  claim if result is some(keys) {
    keys.size == 3 and every i in 0..3 { is_question_key(rounds, i, keys[i]) }
  }

  round = try rounds.last()
  exchange = round.exchange
  if not exchange.was_settled() or round.cut_at is not none { return none }
  exchange.reply[exchange.ending_start..].map(note => within_reach(note.degree))
}

pub fn credit_for(call: Phrase, earlier: [Round]) -> Credit? {
  claim is_earned(result, call, earlier)
  claim if result is some(credit) { 3 <= credit.size() <= min(call.size, 5) }
  claim never panics

  if last_question(earlier) is some(keys)
      and call.size >= 3
      and call[..3].map(note => note.degree) == keys {
    return :question
  }

  var best: Credit? = none
  for i, round in earlier {
    invariant is_theme_credit(best, call, earlier[..i])

    shape = round.exchange.shape()
    is_longest = if best is some(credit) { shape.size > credit.size() } else { true }
    if shape.size >= shortest_theme and is_longest and opens_with(call, shape) {
      best = :theme(i, shape.size)
    }
  }

  best
}

// Whether the notes begin with the shape's steps, on any keys and in any rhythm.
pub fn opens_with(notes: [Note], shape: [Note]) -> Bool {
  claim result == begins_with_steps(notes, shape)

  if shape.size > notes.size { return false }
  for i in 1..shape.size {
    if notes[i].degree - shape[i].degree != notes[0].degree - shape[0].degree { return false }
  }

  true
}

// Whether this is just the credit that README.md gives the call, after the earlier rounds.
pub spec fn is_earned(credit: Credit?, call: [Note], earlier: [Round]) -> Bool {
  if takes_up_question(call, earlier) {
    credit is some(:question)
  } else {
    is_theme_credit(credit, call, earlier)
  }
}

spec fn is_theme_credit(credit: Credit?, call: [Note], earlier: [Round]) -> Bool {
  match credit {
    some(:question) => false
    some(:theme(first, size)) => is_best_theme(first, size, call, earlier)
    none => every round in earlier { not brings_back(call, round) }
  }
}

// No theme that fits is longer, and no round borrowed this one before `first` did.
spec fn is_best_theme(first: Int, size: Int, call: [Note], earlier: [Round]) -> Bool {
  0 <= first < earlier.size
    and brings_back(call, earlier[first])
    and size == earlier[first].exchange.motif.size
    and every i, round in earlier {
      if brings_back(call, round) {
        round.exchange.motif.size < size or (round.exchange.motif.size == size and i >= first)
      }
    }
}

spec fn brings_back(call: [Note], round: Round) -> Bool {
  round.exchange.motif.size >= 3 and begins_with_steps(call, round.exchange.shape())
}

pub spec fn begins_with_steps(notes: [Note], shape: [Note]) -> Bool {
  shape.size <= notes.size and every i in 0..shape.size {
    notes[i].degree - notes[0].degree == shape[i].degree - shape[0].degree
  }
}

spec fn takes_up_question(call: [Note], earlier: [Round]) -> Bool {
  ends_on_question(earlier)
    and call.size >= 3
    and every i in 0..3 { is_question_key(earlier, i, call[i].degree) }
}

pub spec fn ends_on_question(rounds: [Round]) -> Bool {
  rounds.last() is some(round) and round.exchange.was_settled() and round.cut_at is none
}

// Whether the key is the one that lit for note `i` of the last reply's last three.
pub spec fn is_question_key(rounds: [Round], i: Int, key: Int) -> Bool {
  rounds.last() is some(round)
    and round.exchange.reply.get(round.exchange.reply.size - 3 + i) is some(note)
    and key == if note.degree >= 0 { note.degree } else { note.degree + 7 }
}
