// Composes the finale, in which the harp plays the duet's favorite themes and he brings each home.
import ./memory { Round, begins_with_steps, opens_with, shortest_theme }
import ./phrase { Note, last_degree }
import ./scale { is_home, octave }

const most_pairs = 3

// How many milliseconds his very last note lasts.
const final_note = 2000

// A shape on the harp, and his answer. `first` and `last` are the rounds that first and last
// borrowed it, counting from 0.
pub data Pair { first: Size, last: Size, call: List<Note>, drop: Int, reply: List<Note> }

// A theme that round `first` began, and that `times` rounds have borrowed.
data Theme { first: Size, times: Size }

pub fn compose_finale(rounds: [Round]) -> List<Pair> {
  require rounds.size >= 1
  claim is_finale_of(result, rounds)
  claim never panics

  // Whatever the duet, each answer ends on home, and none goes off the score.
  claim every pair in result {
    pair.reply.last()?.degree is some(-7 | 0)
      and every note in pair.reply { -7 <= note.degree <= 6 }
  }

  themes = favorite_themes(rounds)
  if themes.is_empty() {
    return [pair_for(rounds, rounds.size - 1, rounds.size - 1, true)]
  }

  List.filled_by(themes.size, i => {
    first = themes[i].first
    pair_for(rounds, first, last_borrowing(rounds, first), i == themes.size - 1)
  })
}

// The three themes that most rounds borrowed, oldest first.
fn favorite_themes(rounds: [Round]) -> List<Theme> {
  claim are_favorites_before(rounds.size, result, rounds)
  claim never panics

  var favorites = List<Theme>()
  for first, round in rounds {
    invariant are_favorites_before(first, favorites, rounds)

    if round.exchange.motif.size < shortest_theme { continue }
    if rounds[..first].any(other => borrow_alike(other, round)) { continue }
    favorites.push(Theme { first, times: rounds.count(other => borrow_alike(other, round)) })
    if favorites.size > most_pairs { _ = favorites.remove(least_borrowed(favorites)) }
  }

  favorites
}

// Of those that tie, it's the youngest.
fn least_borrowed(themes: [Theme]) -> Int {
  require themes.size >= 1
  claim 0 <= result < themes.size
  claim every i, theme in themes {
    theme.times > themes[result].times or (theme.times == themes[result].times and i <= result)
  }

  var least = 0
  for i, theme in themes {
    if theme.times <= themes[least].times { least = i }
  }

  least
}

fn last_borrowing(rounds: [Round], first: Size) -> Size {
  require first < rounds.size
  claim is_last_borrowing(result, first, rounds)
  claim never panics

  for later in reverse first + 1..rounds.size {
    if borrow_alike(rounds[later], rounds[first]) { return later }
  }

  first
}

fn borrow_alike(a: Round, b: Round) -> Bool {
  claim result == has_same_steps(a, b)
  claim never panics

  a.exchange.motif.size == b.exchange.motif.size
    and opens_with(a.exchange.shape(), b.exchange.shape())
}

fn pair_for(rounds: [Round], first: Size, last: Size, is_final: Bool) -> Pair {
  require last < rounds.size
  claim result.first == first and result.last == last
  claim result.call == rounds[last].exchange.shape() and is_brought_home(result, is_final)
  claim never panics

  call = rounds[last].exchange.shape()
  drop = if is_home(last_degree(call)) { octave } else { last_degree(call) }
  var reply = call.map(note => Note { ..note, degree: note.degree - drop })
  if is_final { reply[reply.size - 1].length = final_note }
  Pair { first, last, call, drop, reply }
}

// Whether the pairs are the finale that README.md asks for.
pub spec fn is_finale_of(pairs: [Pair], rounds: [Round]) -> Bool {
  1 <= pairs.size <= 3
    and every i, pair in pairs {
      pair.first <= pair.last < rounds.size
        and pair.call == rounds[pair.last].exchange.shape()
        and is_brought_home(pair, i == pairs.size - 1)
    }
    and if every round in rounds { round.exchange.motif.size < 3 } {
      pairs.size == 1 and pairs[0].first == rounds.size - 1
    } else {
      are_favorites(pairs, rounds)
    }
}

// He answers in the same rhythm, lowered by the fewest steps, at least one, that end on home.
spec fn is_brought_home(pair: Pair, is_final: Bool) -> Bool {
  end = pair.call.size - 1
  pair.reply.size == pair.call.size >= 1
    and pair.drop >= 1
    and (pair.call[end].degree - pair.drop).floor_mod(7) == 0
    and every fewer in 1..pair.drop { (pair.call[end].degree - fewer).floor_mod(7) != 0 }
    and every i, note in pair.reply {
      note.degree == pair.call[i].degree - pair.drop
        and note.length == if is_final and i == end { 2000 } else { pair.call[i].length }
    }
}

// Each pair is a theme as he last borrowed it, and the oldest comes first. A theme is left out only
// for three that outrank it.
spec fn are_favorites(pairs: [Pair], rounds: [Round]) -> Bool {
  every pair in pairs {
    begins_theme(pair.first, rounds) and is_last_borrowing(pair.last, pair.first, rounds)
  }
    and every i in 1..pairs.size { pairs[i - 1].first < pairs[i].first }
    and every other in 0..rounds.size {
      if begins_theme(other, rounds) and every pair in pairs { pair.first != other } {
        pairs.size == 3 and every pair in pairs { outranks(pair.first, other, rounds) }
      }
    }
}

// The same rule, for the themes that began before round `end`.
spec fn are_favorites_before(end: Int, themes: [Theme], rounds: [Round]) -> Bool {
  themes.size <= 3
    and every theme in themes {
      theme.first < end
        and begins_theme(theme.first, rounds)
        and theme.times == times_borrowed(theme.first, rounds)
    }
    and every i in 1..themes.size { themes[i - 1].first < themes[i].first }
    and every other in 0..end {
      if begins_theme(other, rounds) and every theme in themes { theme.first != other } {
        themes.size == 3 and every theme in themes { outranks(theme.first, other, rounds) }
      }
    }
    and if themes.is_empty() {
      every i in 0..end { rounds.get(i)?.exchange.motif.size is some(1 | 2) }
    }
}

spec fn begins_theme(first: Int, rounds: [Round]) -> Bool {
  0 <= first < rounds.size
    and rounds[first].exchange.motif.size >= 3
    and every i in 0..first { not has_same_steps(rounds[i], rounds[first]) }
}

spec fn is_last_borrowing(last: Int, first: Int, rounds: [Round]) -> Bool {
  0 <= first <= last < rounds.size
    and has_same_steps(rounds[last], rounds[first])
    and every i in last + 1..rounds.size { not has_same_steps(rounds[i], rounds[first]) }
}

spec fn outranks(a: Int, b: Int, rounds: [Round]) -> Bool {
  times_borrowed(a, rounds) > times_borrowed(b, rounds)
    or (times_borrowed(a, rounds) == times_borrowed(b, rounds) and a < b)
}

spec fn times_borrowed(first: Int, rounds: [Round]) -> Int {
  if 0 <= first < rounds.size {
    rounds.count(round => has_same_steps(round, rounds[first]))
  } else {
    0
  }
}

spec fn has_same_steps(a: Round, b: Round) -> Bool {
  a.exchange.motif.size == b.exchange.motif.size
    and begins_with_steps(a.exchange.shape(), b.exchange.shape())
}
