// What's kept of a duet through a reload, and how the rest is made again from that.
part of duet

// A round as it's saved. The reply is left out, since he can compose it again.
pub data SavedRound { call: Phrase, cut_at: Int? }
SavedRound is Json

pub fn Duet.to_save(self) -> List<SavedRound> {
  @rounds.map(round => SavedRound { call: round.exchange.call, cut_at: round.cut_at })
}

pub fn Duet.resume(saved: [SavedRound]) -> Duet {
  claim result.turn is :waiting and result.rounds.size == saved.size
  claim every i, round in result.rounds {
    round.exchange.call == saved[i].call and round.cut_at == saved[i].cut_at
  }

  var duet = Duet()
  for count, round in saved {
    invariant duet.turn is :waiting and duet.rounds.size == count

    duet.add_round(round.call, round.cut_at)
  }

  duet
}

// Two duets with the same phrases, in which he gave way in the same places, have the same replies
// and credits. `resume` claims that of a duet and the one that it was saved from.
pub proof fn same_phrases_same_duet(a: Duet, b: Duet, size: Size) {
  require size <= a.rounds.size == b.rounds.size
  require every i, round in a.rounds {
    round.exchange.call == b.rounds[i].exchange.call and round.cut_at == b.rounds[i].cut_at
  }

  claim a.rounds[..size] == b.rounds[..size]

  if size > 0 { same_phrases_same_duet(a, b, size - 1) }
}

pub proof fn reload_changes_no_round(duet: Duet) {
  claim Duet.resume(duet.to_save()).rounds == duet.rounds

  same_phrases_same_duet(Duet.resume(duet.to_save()), duet, duet.rounds.size)
}
