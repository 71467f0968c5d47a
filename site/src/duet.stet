// Whose turn it is, and what has been played so far. Times are in milliseconds. The parts in duet/
// play a round, play a finale, save a duet, and define the words that the claims use.
import json { Json }
import ./endings { Question, nth_question, question_after }
import ./exchange { Exchange, answer }
import ./finale { Pair, compose_finale, is_finale_of }
import ./memory { Round, credit_for, ends_on_question, is_earned, is_question_key, last_question }
import ./phrase { Note, Phrase, Press, Recording, is_as_played, last_degree }
import ./playback { Cue, Playhead }
import ./scale { Key }

part duet/performing, duet/concluding, duet/saving, duet/rules

// The Maestro bows for this long before he replies.
const bow_time = 700

// What can hold a key down. A pen counts as the mouse, and a voice command as a screen reader. The
// demonstration is "Show me how".
pub type Holder = touch(id: Int) | mouse | keyboard(code: Text) | screen_reader | demonstration

// Each holder has at most one key, and several can hold the same one.
pub data Hold { holder: Holder, key: Key }

// While he bows, the phrase is still the player's, and a key continues it.
pub type Turn =
  | waiting
  | listening(Recording)
  | bowing(recording: Recording, since: Int)
  | performing(Performance)
  | concluding(Finale)
  | curtain_call(last: Pair)

pub type Duet {
  pub readonly turn: Turn = :waiting,
  pub readonly rounds: List<Round> = [],
  // The round that's being played, or else the last one that was.
  pub readonly current: Size = 0,
  pub readonly held: List<Hold> = [],
  pub readonly released_at: Int = 0,
  // Whether the key that last set him listening cut a reply short.
  pub readonly was_interrupted: Bool = false,
  next_question: Question = :up_to_sol,
}
  // While any key is down, the turn is the player's.
  claim @held.is_empty() or @turn is :listening(_)
  claim if @turn is :performing(_) { @current < @rounds.size }
  // A reply doesn't play the call again, and isn't under way until he has played a note of it.
  claim if @turn is :performing(performance) and performance.occasion == :reply {
    performance.playhead.played > @rounds[@current].exchange.call.size
      and @current == @rounds.size - 1
  }
  // Each phrase has just the credit that it earned, by what came before it.
  claim every i, round in @rounds {
    is_earned(round.exchange.credit, round.exchange.call, @rounds[..i])
  }
  // Each exchange follows from its phrase and the rounds before it, and from nothing else.
  claim every i, round in @rounds {
    round.exchange == exchange_after(@rounds[..i], round.exchange.call)
  }
  // A finale is always this duet's own.
  claim if @turn is :concluding(finale) { is_finale_of(finale.pairs, @rounds) }
  // He goes through his questions in turn, whatever comes between them.
  claim @next_question == nth_question(questions_in(@rounds))
  claim every i, round in @rounds {
    if round.exchange.was_settled() {
      last_degree(round.exchange.reply).floor_mod(7)
        == nth_question(questions_in(@rounds[..i])).tune[2]
    }
  }
  // Only a press adds to the player's phrase, and only `advance` or `stop` ends it.
  claim every pub method except [press, advance, stop] {
    if old @turn is :listening(_) | :bowing(_, _) { identical(@turn, old @turn) }
  }
  // An exchange is never lost or rewritten, and only `advance` adds one.
  claim every pub method {
    @rounds.size >= old @rounds.size
      and every i, round in old @rounds { @rounds[i].exchange == round.exchange }
  }
  claim every pub method except [advance] { @rounds.size == old @rounds.size }
  // A finale and its curtain call change nothing that he remembers, however they end.
  claim every pub method {
    if old @turn is :concluding(_) | :curtain_call(_) {
      identical(@rounds, old @rounds) and @next_question == old @next_question
    }
  }
  // Only `advance` closes the curtains.
  claim every pub method except [advance] {
    if @turn is :curtain_call(_) { identical(@turn, old @turn) }
  }

pub fn Duet.new() -> Duet { Duet {} }

pub fn Duet.is_players_turn(self) -> Bool { @turn is :listening(_) | :bowing(_, _) }

pub fn Duet.press(edit self, holder: Holder, key: Key, now: Int) {
  // Whatever the Maestro was doing, he yields.
  claim @turn is :listening(recording) and recording.latest == key
  claim @held.has(Hold { holder, key })
  claim every hold in old @held { hold.holder == holder or @held.has(hold) }
  claim every hold in @held { hold == Hold { holder, key } or (old @held).has(hold) }

  // The press joins the phrase that's being played, or else begins a new one.
  claim @turn is :listening(recording) and match old @turn {
    :listening(before) | :bowing(before, _) =>
      recording.presses == before.presses + [Press { key, at: now }]
    else => recording.presses == [Press { key, at: now }]
  }

  if @turn is :bowing(recording, _) {
    @turn = :listening(recording)
    @was_interrupted = false
  }

  if edit @turn is :listening(recording) {
    recording.add(key, now)
  } else {
    @was_interrupted = @place_in_reply() is not none
    @stop()
    @turn = :listening(Recording(key, now))
  }

  @held.retain(hold => hold.holder != holder)
  @held.push(Hold { holder, key })
}

pub fn Duet.release(edit self, holder: Holder, now: Int) {
  // Letting go starts the pause afresh, and leaves the turn and the other holds alone.
  claim if (old @held).any(hold => hold.holder == holder) { @released_at == now }
  claim identical(@turn, old @turn)
  claim every hold in old @held { hold.holder == holder or @held.has(hold) }

  // No key sticks, and a holder that had none doesn't keep him waiting.
  claim every hold in @held { hold.holder != holder and (old @held).has(hold) }
  claim if not (old @held).any(hold => hold.holder == holder) { identical(self, old self) }

  if not @held.any(hold => hold.holder == holder) { return }
  @held.retain(hold => hold.holder != holder)
  @released_at = now
}

// Ends a performance, or abandons the phrase that's being played.
pub fn Duet.stop(edit self) {
  claim @turn is :waiting

  // Only a reply that had notes to come is marked as cut, and just where it stopped.
  claim every i, round in old @rounds {
    if i == old @current and is_in_mid_reply(old self) and old @turn is :performing(reply) {
      @rounds[i].cut_at == reply.playhead.played - round.exchange.call.size
    } else {
      @rounds[i].cut_at == round.cut_at
    }
  }

  if @place_in_reply() is some(heard) { @rounds[@current].cut_at = heard }
  @held.clear()
  @turn = :waiting
}

// When `advance` next has something to do. He bows after a silence of `pause`.
pub fn Duet.next_due(self, pause: Int) -> Int? {
  // The page's timer is only off when he has nothing to answer, or a key is down.
  claim (result is none) == (@turn is :waiting | :curtain_call(_) or not @held.is_empty())

  match @turn {
    :waiting | :curtain_call(_) => none
    :listening(_) => if @held.is_empty() { @released_at + pause } else { none }
    // The player may have chosen a longer pause since he began to bow.
    :bowing(_, since) => max(since, @released_at + pause) + bow_time
    :performing(performance) => performance.playhead.due
    :concluding(finale) => finale.playhead.due
  }
}

// Does the next thing that's due. Every note that the Maestro plays is a result of this.
pub fn Duet.advance(edit self, now: Int, pause: Int) -> Cue? {
  // Each turn has its rule in duet/rules.stet. At rest, time alone changes nothing.
  claim match old @turn {
    :waiting | :curtain_call(_) => result is none and identical(self, old self)
    :listening(_) => result is none and bows_after_pause(old self, self, now, pause)
    :bowing(_, _) => replies_after_bow(old self, self, result, now, pause)
    :performing(_) => plays_round_in_order(old self, self, result, now)
    :concluding(_) => plays_finale_in_order(old self, self, result, now)
  }

  // Each answer counts as one exchange, even if it's cut short later. A replay doesn't count.
  claim @rounds.size == old @rounds.size + if has_bowed(old self, now, pause) { 1 } else { 0 }

  if now < try @next_due(pause) { return none }
  match @turn {
    :waiting | :curtain_call(_) => none
    :listening(recording) => {
      @turn = :bowing(recording, now)
      none
    }
    :bowing(recording, _) => @begin_reply(copy recording, now)
    :performing(performance) => @play_round_note(copy performance, now)
    :concluding(finale) => @play_finale_note(copy finale, now)
  }
}

// The note that's being performed.
pub fn Duet.sounding(self) -> Cue? {
  match @turn {
    :performing(performance) => {
      exchange = @rounds[@current].exchange
      performance.playhead.sounding(exchange.call, exchange.reply)
    }
    :concluding(finale) => finale.playhead.sounding(finale.pair().call, finale.pair().reply)
    else => none
  }
}

// The keys of his question, from its last note until the next exchange, unless he gave way.
pub fn Duet.open_question(self) -> List<Int>? {
  claim (result is not none) == (ends_on_question(@rounds) and not is_in_mid_reply(self))
  claim if result is some(keys) {
    keys.size == 3 and every i in 0..3 { is_question_key(@rounds, i, keys[i]) }
  }

  if @place_in_reply() is none { last_question(@rounds) } else { none }
}

// The exchange that this call would make, if he answered it next.
pub fn Duet.answer_to(self, call: Phrase) -> Exchange {
  answer(call, @rounds.size, @next_question, credit: credit_for(call, @rounds))
}

fn Duet.add_round(edit self, call: Phrase, cut_at: Int?) {
  require @turn is not :performing(_) | :concluding(_)
  claim @current == old @rounds.size and @rounds.size == @current + 1
  claim @rounds[@current].exchange.call == call and @rounds[@current].cut_at == cut_at
  claim every i, round in old @rounds { identical(@rounds[i], round) }
  claim identical(self, Duet {
    ..old self,
    rounds: @rounds,
    current: @current,
    next_question: @next_question,
  })

  @current = @rounds.size
  exchange = @answer_to(call)
  if exchange.was_settled() { @next_question = question_after(@next_question) }
  @rounds.push(Round { exchange, cut_at })
}
