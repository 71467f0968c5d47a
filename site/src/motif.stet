// Finds a phrase's main motif, which is a small shape of steps and rhythm that comes back.
import ./phrase { Note, Phrase }

pub const longest_motif = 5

// A longer phrase that repeats nothing is remembered by this many of its first notes.
const opening_size = 4

// The motif is the `size` notes from `start`, where it was last played. `earlier` has the start of
// each time before that, in order.
pub data Motif { start: Size, size: Size, earlier: List<Int> = [] }

pub fn Motif.times_played(self) -> Int { @earlier.size + 1 }

// Whether the motif lies within the phrase, and has a step in it if the phrase has any.
pub fn Motif.fits(self, phrase: [Note]) -> Bool {
  min(2, phrase.size) <= @size <= longest_motif and @start + @size <= phrase.size
}

// Picks the shape whose repeats account for the most steps. A tie goes to the longer shape, and
// then to the one that came first.
pub fn main_motif(phrase: Phrase) -> Motif {
  claim result.fits(phrase)
  claim really_repeats(result, phrase)
  claim if has_run_twice_in_a_row(phrase) { result.times_played() >= 2 }
  claim never panics

  var best = opening(phrase), most_steps = 0
  for size in reverse 2..=longest_motif {
    invariant really_repeats(best, phrase)
    invariant best.times_played() >= 2 or most_steps == 0
    invariant best.times_played() >= 2 or every longer in size + 1..=longest_motif {
      every start in 0..phrase.size { not is_twice_in_a_row(phrase, start, longer) }
    }

    for first in 0..=phrase.size - size {
      invariant really_repeats(best, phrase)
      invariant best.times_played() >= 2 or most_steps == 0
      invariant best.times_played() >= 2 or every longer in size + 1..=longest_motif {
        every start in 0..phrase.size { not is_twice_in_a_row(phrase, start, longer) }
      }

      invariant best.times_played() >= 2
        or every start in 0..first { not is_twice_in_a_row(phrase, start, size) }

      motif = follow_repeats(phrase, first, size)
      steps = motif.times_played() * (size - 1)
      if is_noticeable(motif, phrase) and steps > most_steps {
        best = motif
        most_steps = steps
      }
    }
  }

  best
}

fn opening(phrase: Phrase) -> Motif {
  Motif { start: 0, size: if phrase.size <= longest_motif { phrase.size } else { opening_size } }
}

// Two notes often come twice by chance, so such a pair has to be all there is, or be played again
// at once on the same keys.
fn is_noticeable(motif: Motif, phrase: [Note]) -> Bool {
  if motif.size == 2 and phrase.size > 4 and motif.earlier is [first] {
    return motif.start == first + 2 and phrase[motif.start].degree == phrase[first].degree
  }

  motif.times_played() >= 2
}

// Follows the shape at `first` through the phrase. Its repeats don't share any notes.
fn follow_repeats(phrase: Phrase, first: Size, size: Size) -> Motif {
  require first + size <= phrase.size
  claim result.size == size and result.start + size <= phrase.size
  claim really_repeats(result, phrase)
  claim if size >= 2 and is_twice_in_a_row(phrase, first, size) { is_noticeable(result, phrase) }

  var motif = Motif { start: first, size }
  for start in first + size..=phrase.size - size {
    invariant motif.playing(0) == first and really_repeats(motif, phrase)
    invariant if is_twice_in_a_row(phrase, first, size) {
      match motif.earlier {
        [] => motif.start == first and start == first + size
        [only] => only == first and motif.start == first + size
        else => true
      }
    }

    if start >= motif.start + size and is_repeat(phrase, first, start, size) {
      motif.earlier.push(motif.start)
      motif.start = start
    }
  }

  motif
}

// A repeat may start on any degree. The pause after it is no part of its rhythm.
fn is_repeat(phrase: Phrase, first: Int, second: Int, size: Int) -> Bool {
  require 0 <= first <= second and second + size <= phrase.size
  claim result == is_same_shape(phrase, first, second, size)

  shift = phrase[second].degree - phrase[first].degree
  for i in 1..size {
    if phrase[second + i].degree != phrase[first + i].degree + shift { return false }
    if not feel_alike(phrase[first + i - 1].length, phrase[second + i - 1].length) { return false }
  }

  true
}

// A beginner's timing is loose, so lengths only differ once one is half as long again.
fn feel_alike(a: Int, b: Int) -> Bool { 2 * max(a, b) < 3 * min(a, b) }

// Whether two to five notes are played again at once, on the same keys and in much the same rhythm.
pub spec fn has_run_twice_in_a_row(phrase: [Note]) -> Bool {
  any size in 2..=5 {
    any start in 0..phrase.size { is_twice_in_a_row(phrase, start, size) }
  }
}

spec fn is_twice_in_a_row(phrase: [Note], start: Int, size: Int) -> Bool {
  0 <= start
    and start + 2 * size <= phrase.size
    and every i in start..start + size { phrase[i].degree == phrase[i + size].degree }
    and every i in start..start + size - 1 {
      2 * phrase[i].length < 3 * phrase[i + size].length
        and 2 * phrase[i + size].length < 3 * phrase[i].length
    }
}

// Where the motif's nth playing starts, counting from 0.
pub spec fn Motif.playing(self, n: Int) -> Int {
  if 0 <= n < @earlier.size { @earlier[n] } else { @start }
}

// Whether the motif's playings come in order, share no notes, and each sound like the first.
pub spec fn really_repeats(motif: Motif, phrase: [Note]) -> Bool {
  opaque

  every n in 0..motif.earlier.size { motif.playing(n) + motif.size <= motif.playing(n + 1) }
    and every n in 0..=motif.earlier.size {
      is_same_shape(phrase, motif.playing(0), motif.playing(n), motif.size)
    }
}

// Whether the `size` notes from `a` and from `b` have the same steps, and a like rhythm.
spec fn is_same_shape(phrase: [Note], a: Int, b: Int, size: Int) -> Bool {
  0 <= min(a, b)
    and max(a, b) + size <= phrase.size
    and every i in 0..size {
      phrase[a + i].degree - phrase[a].degree == phrase[b + i].degree - phrase[b].degree
    }
    and every i in 0..size - 1 {
      2 * phrase[a + i].length < 3 * phrase[b + i].length
        and 2 * phrase[b + i].length < 3 * phrase[a + i].length
    }
}
