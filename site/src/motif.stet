// Finds a phrase's main motif, which is a small shape of steps and rhythm that comes back.
import ./phrase { Note, Phrase }

part proofs/motif

pub const longest_motif = 5

// A longer phrase that repeats nothing is remembered by this many of its first notes.
const opening_size = 4

// The motif is the `size` notes from `start`, where it was last played. `earlier` has the start of
// each time before that, in order.
pub data Motif { start: Size, size: Size, earlier: List<Int> = [] }

pub fn Motif.times_played(self) -> Int { @earlier.size + 1 }

// Whether the motif lies within the phrase, and has a step in it if the phrase has any.
pub fn Motif.fits(self, phrase: [Note]) -> Bool {
  min(2, phrase.size) <= @size <= longest_motif and @start + @size <= phrase.size
}

// Picks the shape whose repeats account for the most steps. A tie goes to the longer shape, and
// then to the one that came first. `credited` is how many of the first notes earned a credit, if
// any did, and those are the motif when nothing repeats.
pub fn main_motif(phrase: Phrase, credited: Int? = none) -> Motif {
  require if credited is some(size) { 3 <= size <= min(phrase.size, longest_motif) }
  claim result.fits(phrase)
  claim really_repeats(result, phrase)
  claim is_main_motif(result, phrase, credited)
  claim if has_run_twice_in_a_row(phrase) { result.times_played() >= 2 }
  claim never panics

  var best = Motif { start: 0, size: credited else plain_opening(phrase) }, most_steps = 0
  for size in reverse 2..longest_motif + 1 {
    for first in 0..phrase.size - size + 1 {
      invariant most_steps == steps_covered(best) and is_candidate(best, phrase, credited)
      invariant is_best_so_far(best, phrase, size, first)

      motif = follow_repeats(phrase, first, size)
      steps = motif.times_played() * (size - 1)
      proof best_after_trying(best, motif, phrase)
      if is_noticeable(motif, phrase) and steps > most_steps {
        best = motif
        most_steps = steps
      }
    }
  }

  proof hears_a_run_played_twice(best, phrase, credited)
  best
}

fn plain_opening(phrase: Phrase) -> Size {
  if phrase.size <= longest_motif { phrase.size } else { opening_size }
}

// Two notes often come twice by chance, so such a pair has to be all there is, or be played again
// at once on the same keys.
fn is_noticeable(motif: Motif, phrase: [Note]) -> Bool {
  claim if 2 <= motif.size <= 5 and really_repeats(motif, phrase) {
    result == counts_as_repeated(motif, phrase)
  }

  if motif.size == 2 and phrase.size > 4 and motif.earlier is [first] {
    return motif.start == first + 2 and phrase[motif.start].degree == phrase[first].degree
  }

  motif.times_played() >= 2
}

// Follows the shape at `first` through the phrase. Its repeats don't share any notes.
fn follow_repeats(phrase: Phrase, first: Size, size: Size) -> Motif {
  require size >= 2 and first + size <= phrase.size
  claim result.size == size and result.start + size <= phrase.size
  claim really_repeats(result, phrase)
  claim result.playing(0) == first and skips_no_playing(result, phrase, phrase.size)

  var motif = Motif { start: first, size }
  for start in first + size..=phrase.size - size {
    invariant motif.playing(0) == first and really_repeats(motif, phrase)
    invariant skips_no_playing(motif, phrase, start)

    if start >= motif.start + size and is_repeat(phrase, first, start, size) {
      motif.earlier.push(motif.start)
      motif.start = start
    }
  }

  motif
}

// A repeat may start on any degree. The pause after it is no part of its rhythm.
fn is_repeat(phrase: Phrase, first: Int, second: Int, size: Int) -> Bool {
  require 0 <= first <= second and second + size <= phrase.size
  claim result == is_same_shape(phrase, first, second, size)

  shift = phrase[second].degree - phrase[first].degree
  for i in 1..size {
    if phrase[second + i].degree != phrase[first + i].degree + shift { return false }
    if not feel_alike(phrase[first + i - 1].length, phrase[second + i - 1].length) { return false }
  }

  true
}

// A beginner's timing is loose, so lengths only differ once one is half as long again.
fn feel_alike(a: Int, b: Int) -> Bool { 2 * max(a, b) < 3 * min(a, b) }

// Whether two to five notes are played again at once, on the same keys and in much the same rhythm.
pub spec fn has_run_twice_in_a_row(phrase: [Note]) -> Bool {
  any size in 2..=5 {
    any start in 0..phrase.size { is_twice_in_a_row(phrase, start, size) }
  }
}

spec fn is_twice_in_a_row(phrase: [Note], start: Int, size: Int) -> Bool {
  0 <= start
    and start + 2 * size <= phrase.size
    and every i in start..start + size { phrase[i].degree == phrase[i + size].degree }
    and every i in start..start + size - 1 {
      2 * phrase[i].length < 3 * phrase[i + size].length
        and 2 * phrase[i + size].length < 3 * phrase[i].length
    }
}

// Where the motif's nth playing starts, counting from 0.
pub spec fn Motif.playing(self, n: Int) -> Int {
  if 0 <= n < @earlier.size { @earlier[n] } else { @start }
}

// Whether the motif's playings come in order, share no notes, and each sound like the first.
pub spec fn really_repeats(motif: Motif, phrase: [Note]) -> Bool {
  opaque

  every n in 0..motif.earlier.size { motif.playing(n) + motif.size <= motif.playing(n + 1) }
    and every n in 0..=motif.earlier.size {
      is_same_shape(phrase, motif.playing(0), motif.playing(n), motif.size)
    }
}

// Whether the `size` notes from `a` and from `b` have the same steps, and a like rhythm.
spec fn is_same_shape(phrase: [Note], a: Int, b: Int, size: Int) -> Bool {
  0 <= min(a, b)
    and max(a, b) + size <= phrase.size
    and every i in 0..size {
      phrase[a + i].degree - phrase[a].degree == phrase[b + i].degree - phrase[b].degree
    }
    and every i in 0..size - 1 {
      2 * phrase[a + i].length < 3 * phrase[b + i].length
        and 2 * phrase[b + i].length < 3 * phrase[a + i].length
    }
}

// Whether the motif is the one that README.md asks for. A rival may be any shape, with any choice
// of its playings, so this says nothing about how to search.
pub spec fn is_main_motif(motif: Motif, phrase: [Note], credited: Int?) -> Bool {
  opaque

  is_candidate(motif, phrase, credited) and every rival: Motif {
    if counts_as_repeated(rival, phrase) { not beats(rival, motif) }
  }
}

// A motif is a repeated shape with all of its playings, or else the phrase's opening.
spec fn is_candidate(motif: Motif, phrase: [Note], credited: Int?) -> Bool {
  if motif.earlier.is_empty() {
    motif.start == 0
      and motif.size == (credited else (if phrase.size <= 5 { phrase.size } else { 4 }))
  } else {
    counts_as_repeated(motif, phrase) and skips_no_playing(motif, phrase, phrase.size)
  }
}

spec fn counts_as_repeated(motif: Motif, phrase: [Note]) -> Bool {
  2 <= motif.size <= 5
    and motif.earlier.size >= 1
    and really_repeats(motif, phrase)
    and if motif.size == 2 and motif.earlier.size == 1 {
      phrase.size == 4
        or (motif.start == motif.playing(0) + 2 and is_twice_in_a_row(phrase, motif.playing(0), 2))
    }
}

// Whether the shape is heard nowhere between the motif's playings, nor after them and before `end`.
spec fn skips_no_playing(motif: Motif, phrase: [Note], end: Int) -> Bool {
  every n in 0..=motif.earlier.size {
    next = if n < motif.earlier.size { motif.playing(n + 1) } else { end }
    every start in motif.playing(n) + motif.size..next {
      not is_same_shape(phrase, motif.playing(0), start, motif.size)
    }
  }
}

spec fn beats(a: Motif, b: Motif) -> Bool {
  if steps_covered(a) != steps_covered(b) { return steps_covered(a) > steps_covered(b) }
  if a.size != b.size { a.size > b.size } else { a.playing(0) < b.playing(0) }
}

spec fn steps_covered(motif: Motif) -> Int {
  if motif.earlier.is_empty() { 0 } else { (motif.earlier.size + 1) * (motif.size - 1) }
}
