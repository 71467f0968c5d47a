// Plays a round: his reply to a new phrase, or a phrase and its reply over again.
part of duet

// A replay is one round played again, and an encore is all of them.
pub type Occasion = reply | replay | encore

// The playhead is in the duet's current round.
pub data Performance { occasion: Occasion, playhead: Playhead }

fn Duet.begin_reply(edit self, recording: Recording, now: Int) -> Cue? {
  require @held.is_empty()

  call = recording.phrase(@released_at)
  @add_round(call, none)
  playhead = Playhead { played: call.size, due: now }
  @play_round_note(Performance { occasion: :reply, playhead }, now)
}

// Plays again from the start of a round, unless the player is in the middle of a phrase.
pub fn Duet.play_again(edit self, round: Size, occasion: Occasion, now: Int) {
  proved require occasion != :reply
  claim if old @turn is :listening(_) | :bowing(_, _) { identical(self, old self) }
  claim if old @turn is not :listening(_) | :bowing(_, _) and round < @rounds.size {
    @current == round
      and @turn is :performing(again)
      and again == Performance { occasion, playhead: Playhead { played: 0, due: now } }
  }

  if @is_players_turn() or round >= @rounds.size { return }
  @stop()
  @current = round
  @turn = :performing(Performance { occasion, playhead: Playhead { played: 0, due: now } })
}

pub fn Duet.can_play_again(self) -> Bool { not @rounds.is_empty() and not @is_players_turn() }

fn Duet.play_round_note(edit self, take performance: Performance, now: Int) -> Cue? {
  require @held.is_empty()
  proved require @current < @rounds.size
  proved require if performance.occasion == :reply {
    performance.playhead.played >= @rounds[@current].exchange.call.size
      and @current == @rounds.size - 1
  }

  exchange = @rounds[@current].exchange
  cue = performance.playhead.play(exchange.call, exchange.reply, now) else {
    @turn = :waiting
    if performance.occasion == :encore { @play_again(@current + 1, :encore, now) }
    return none
  }

  @turn = :performing(performance)
  cue
}

// How many notes of his reply he has played, if he's replying and has more to play.
fn Duet.place_in_reply(self) -> Int? {
  :performing(performance) = @turn else return none
  exchange = @rounds[@current].exchange
  heard: Int = performance.playhead.played - exchange.call.size
  if performance.occasion == :reply and heard < exchange.reply.size { heard } else { none }
}

// How many notes of the current round have been heard, counting its call.
pub fn Duet.notes_heard(self) -> Int {
  // At rest, some of a reply is unheard just if he gave way.
  claim if @turn is not :performing(_) and @rounds.get(@current) is some(round) {
    (result < round.exchange.note_count()) == (round.cut_at is not none)
  }

  if @turn is :performing(performance) { return performance.playhead.played }
  round = @rounds.get(@current) else return 0
  exchange = round.exchange
  cut_at = round.cut_at else return exchange.note_count()

  // An older page may have saved his place in a longer reply. He still never reached its last note.
  exchange.call.size + min(cut_at, exchange.reply.size - 1)
}
