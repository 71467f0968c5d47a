// What the Maestro remembers of a duet, and the credit that a phrase earns by opening with it.
import ./exchange { Credit, Exchange }
import ./phrase { Note }
import ./scale { within_reach }

// If the Maestro gave way, `cut_at` is how many notes of his reply he had played.
pub data Round { exchange: Exchange, cut_at: Int? = none }

// The keys of the question that these rounds end on, if they do and he didn't give way.
pub fn last_question(rounds: [Round]) -> List<Int>? {
  claim (result is not none) == ends_on_question(rounds)
  claim if result is some(keys) {
    keys.size == 3 and every i in 0..3 { is_question_key(rounds, i, keys[i]) }
  }

  round = try rounds.last()
  exchange = round.exchange
  if not exchange.was_settled() or round.cut_at is not none { return none }
  exchange.reply[exchange.ending_start..].map(note => within_reach(note.degree))
}

pub fn credit_for(call: [Note], earlier: [Round]) -> Credit? {
  claim is_earned(result, call, earlier)

  keys = try last_question(earlier)
  if call.size >= 3 and call[..3].map(note => note.degree) == keys { :question } else { none }
}

// Whether this is just the credit that README.md gives the call, after the earlier rounds.
pub spec fn is_earned(credit: Credit?, call: [Note], earlier: [Round]) -> Bool {
  (credit is not none) == takes_up_question(call, earlier)
}

spec fn takes_up_question(call: [Note], earlier: [Round]) -> Bool {
  ends_on_question(earlier)
    and call.size >= 3
    and every i in 0..3 { is_question_key(earlier, i, call[i].degree) }
}

pub spec fn ends_on_question(rounds: [Round]) -> Bool {
  rounds.last() is some(round) and round.exchange.was_settled() and round.cut_at is none
}

// Whether the key is the one that lit for note `i` of the last reply's last three.
pub spec fn is_question_key(rounds: [Round], i: Int, key: Int) -> Bool {
  rounds.last() is some(round)
    and round.exchange.reply.get(round.exchange.reply.size - 3 + i) is some(note)
    and key == if note.degree >= 0 { note.degree } else { note.degree + 7 }
}
