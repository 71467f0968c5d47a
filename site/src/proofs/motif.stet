// Why the search in motif.stet finds the main motif.
part of motif

// The search tries longer shapes first, and those of one size from the left.
spec fn is_tried_before(motif: Motif, size: Int, first: Int) -> Bool {
  motif.size > size or (motif.size == size and motif.playing(0) < first)
}

spec fn is_best_so_far(best: Motif, phrase: [Note], size: Int, first: Int) -> Bool {
  (best.earlier.is_empty() or is_tried_before(best, size, first)) and every rival: Motif {
    if counts_as_repeated(rival, phrase) and is_tried_before(rival, size, first) {
      not beats(rival, best)
    }
  }
}

// Taking each repeat as soon as it comes never falls behind another choice of the same shape's.
proof fn stays_ahead(motif: Motif, rival: Motif, phrase: [Note], n: Int) {
  require really_repeats(rival, phrase) and skips_no_playing(motif, phrase, phrase.size)
  require rival.size == motif.size >= 1 and rival.playing(0) == motif.playing(0)
  require 0 <= n <= rival.earlier.size
  claim n <= motif.earlier.size and motif.playing(n) <= rival.playing(n)

  if n > 0 { stays_ahead(motif, rival, phrase, n - 1) }
}

proof fn beats_its_own_shape(motif: Motif, rival: Motif, phrase: [Note]) {
  require really_repeats(motif, phrase) and skips_no_playing(motif, phrase, phrase.size)
  require counts_as_repeated(rival, phrase)
  require rival.size == motif.size and rival.playing(0) == motif.playing(0)
  claim counts_as_repeated(motif, phrase) and steps_covered(rival) <= steps_covered(motif)

  stays_ahead(motif, rival, phrase, rival.earlier.size)
}

proof fn best_after_trying(best: Motif, motif: Motif, phrase: [Note]) {
  require really_repeats(motif, phrase) and skips_no_playing(motif, phrase, phrase.size)
  require is_best_so_far(best, phrase, motif.size, motif.playing(0))

  spec wins = counts_as_repeated(motif, phrase) and steps_covered(motif) > steps_covered(best)
  spec winner = if wins { motif } else { best }
  claim is_best_so_far(winner, phrase, motif.size, motif.playing(0) + 1)

  prove every rival: Motif {
    if counts_as_repeated(rival, phrase)
        and is_tried_before(rival, motif.size, motif.playing(0) + 1) {
      not beats(rival, winner)
    }
  } by {
    // An earlier rival has already lost, and any new one is a choice of this shape's playings.
    if not is_tried_before(rival, motif.size, motif.playing(0)) {
      beats_its_own_shape(motif, rival, phrase)
    }
  }
}

// A run that's played twice in a row is a rival, and it would beat a motif that has no repeat.
proof fn hears_a_run_played_twice(motif: Motif, phrase: Phrase, credited: Int?) {
  require is_main_motif(motif, phrase, credited)
  claim if has_run_twice_in_a_row(phrase) { not motif.earlier.is_empty() }

  prove every size in 2..=5 {
    every start in 0..phrase.size {
      if is_twice_in_a_row(phrase, start, size) { not motif.earlier.is_empty() }
    }
  } by {
    spec rival = Motif { start: start + size, size, earlier: [start] }
    prove is_same_shape(phrase, start, start, size)
    prove is_same_shape(phrase, start, start + size, size)
    prove counts_as_repeated(rival, phrase)
    prove not beats(rival, motif)
  }
}
