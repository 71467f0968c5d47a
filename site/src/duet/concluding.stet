// Plays a finale, pair by pair, up to its curtain call.
part of duet

// The playhead is in pair `current`.
pub data Finale { pairs: List<Pair>, current: Size, playhead: Playhead } where current < pairs.size

pub fn Finale.pair(self) -> read Pair { @pairs[@current] }

// Begins the finale, unless there's nothing to play or the player is in the middle of a phrase.
pub fn Duet.play_finale(edit self, now: Int) {
  claim if old @rounds.size == 0 or old @turn is :listening(_) | :bowing(_, _) {
    identical(self, old self)
  } else {
    @turn is :concluding(finale)
      and finale.current == 0
      and finale.playhead == Playhead { played: 0, due: now }
  }

  // At most, he gives way in a reply that's under way, as he does for an encore.
  claim @next_question == old @next_question
  claim if not is_in_mid_reply(old self) { identical(@rounds, old @rounds) }

  if not @can_play_again() { return }
  @stop()
  @turn = :concluding(Finale {
    pairs: compose_finale(@rounds),
    current: 0,
    playhead: Playhead { played: 0, due: now },
  })
}

fn Duet.play_finale_note(edit self, take finale: Finale, now: Int) -> Cue? {
  require @held.is_empty()
  proved require is_finale_of(finale.pairs, @rounds)

  is_pair_over = finale.playhead.played >= 2 * finale.pair().call.size
  if is_pair_over and finale.current + 1 < finale.pairs.size {
    finale.current += 1
    finale.playhead.played = 0
  }

  pair = finale.pairs[finale.current]
  cue = finale.playhead.play(pair.call, pair.reply, now) else {
    @turn = :curtain_call(pair)
    return none
  }

  @turn = :concluding(finale)
  cue
}
