// The words that a duet's claims use, which only the prover reads. They take their numbers from
// README.md and not from the code's constants, so that a slip in a constant fails the proof.
part of duet

spec fn questions_in(rounds: [Round]) -> Int { rounds.count(round => round.exchange.was_settled()) }

spec fn exchange_after(earlier: [Round], call: Phrase) -> Exchange {
  answer(call, earlier.size, nth_question(questions_in(earlier)), credit: credit_for(call, earlier))
}

// In any duet, a question ends on another note of the scale than each of the three before it.
pub proof fn each_question_is_fresh(duet: Duet, earlier: Size, later: Size) {
  require earlier < later < duet.rounds.size

  spec first = duet.rounds[earlier].exchange
  spec second = duet.rounds[later].exchange
  claim if first.was_settled()
      and second.was_settled()
      and questions_in(duet.rounds[earlier + 1..later]) <= 2 {
    last_degree(first.reply).floor_mod(7) != last_degree(second.reply).floor_mod(7)
  }
}

// Whether he has begun a reply, and has notes of it still to play.
pub spec fn is_in_mid_reply(duet: Duet) -> Bool {
  duet.turn is :performing(reply)
    and reply.occasion == :reply
    and duet.rounds.get(duet.current) is some(round)
    and reply.playhead.played < round.exchange.note_count()
}

// The rest is what one call of `advance` does in each turn. It makes `after` from `before`, and
// returns `cue`.

// He waits out a full pause with no key down. Then he always bows, which changes nothing else.
spec fn bows_after_pause(before: Duet, after: Duet, now: Int, pause: Int) -> Bool {
  :listening(recording) = before.turn else return false
  if before.held.is_empty() and now >= before.released_at + pause {
    identical(after, Duet { ..before, turn: :bowing(recording, now) })
  } else {
    identical(after, before)
  }
}

// A bow lasts 0.7 s, and longer if the player has since chosen a longer pause. The 700 isn't
// `bow_time`, since this is what checks that constant.
spec fn has_bowed(duet: Duet, now: Int, pause: Int) -> Bool {
  duet.turn is :bowing(_, since) and now >= since + 700 and now >= duet.released_at + pause + 700
}

// He's silent until his bow is over. Then he always answers what was played, and the new exchange
// comes with the first note of its reply.
spec fn replies_after_bow(before: Duet, after: Duet, cue: Cue?, now: Int, pause: Int) -> Bool {
  :bowing(recording, _) = before.turn else return false
  if not has_bowed(before, now, pause) { return cue is none and identical(after, before) }

  :performing(reply) = after.turn else return false
  exchange = after.rounds[after.current].exchange
  after.current == before.rounds.size
    and last_degree(exchange.call) == recording.latest
    and is_as_played(exchange.call, recording.presses)
    and cue == Cue { voice: :maestro, note: exchange.reply[0] }
    and reply.occasion == :reply
    and reply.playhead.played == exchange.call.size + 1
    and reply.playhead.due == now + exchange.reply[0].length
}

// A round's own notes come in order, and none early. After the last he falls silent, unless an
// encore has another round to go.
spec fn plays_round_in_order(before: Duet, after: Duet, cue: Cue?, now: Int) -> Bool {
  :performing(was) = before.turn else return false
  exchange = before.rounds[before.current].exchange
  if now < was.playhead.due {
    cue is none and identical(after, before)
  } else if was.playhead.played < exchange.note_count() {
    after.turn is :performing(next)
      and next.occasion == was.occasion
      and after.current == before.current
      and plays_note(was.playhead.played, exchange.call, exchange.reply, cue, next.playhead, now)
  } else if was.occasion == :encore and before.current + 1 < before.rounds.size {
    cue is none
      and after.current == before.current + 1
      and after.turn is :performing(next)
      and next == Performance { occasion: :encore, playhead: Playhead { played: 0, due: now } }
  } else {
    cue is none and after.turn is :waiting
  }
}

// A finale's notes come in order and none early, and each pair follows the last with no gap. The
// curtains close once its last note has had its length.
spec fn plays_finale_in_order(before: Duet, after: Duet, cue: Cue?, now: Int) -> Bool {
  :concluding(was) = before.turn else return false
  is_pair_over = was.playhead.played >= 2 * was.pairs[was.current].call.size
  if now < was.playhead.due {
    cue is none and identical(after, before)
  } else if is_pair_over and was.current == was.pairs.size - 1 {
    cue is none and after.turn is :curtain_call(last) and last == was.pairs[was.current]
  } else {
    :concluding(next) = after.turn else return false
    pair = next.pairs[next.current]
    position = if is_pair_over { 0 } else { was.playhead.played }
    next.pairs == was.pairs
      and next.current == was.current + (if is_pair_over { 1 } else { 0 })
      and plays_note(position, pair.call, pair.reply, cue, next.playhead, now)
  }
}

// The cue is the note at this position, which is the player's in the call and his in the reply.
// The playhead has moved past it, and gives it its whole length.
spec fn plays_note(
  position: Int,
  call: [Note],
  reply: [Note],
  cue: Cue?,
  playhead: Playhead,
  now: Int,
) -> Bool {
  some(sounded) = cue else return false
  playhead.played == position + 1
    and playhead.due == now + sounded.note.length
    and match sounded.voice {
      :player => call.get(position) == sounded.note
      :maestro => reply.get(position - call.size) == sounded.note
    }
}
