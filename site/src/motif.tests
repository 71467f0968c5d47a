import random
import ./helpers { even_notes, timed_notes }
import ./scale { Key }

test "a shape is found again on another degree" {
  expect main_motif(even_notes([0, 1, 2, 2, 3, 4])) == Motif { start: 3, size: 3, earlier: [0] }
}

test "a motif needn't open the phrase, or close it" {
  phrase = even_notes([7, 0, 2, 1, 5, 3, 5, 4, 4])
  expect main_motif(phrase) == Motif { start: 5, size: 3, earlier: [1] }
}

test "Frère Jacques has a motif of four notes, and Twinkle, Twinkle has one of two" {
  expect main_motif(even_notes([0, 1, 2, 0, 0, 1, 2, 0]))
    == Motif { start: 4, size: 4, earlier: [0] }
  expect main_motif(even_notes([0, 0, 4, 4, 5, 5, 4]))
    == Motif { start: 4, size: 2, earlier: [0, 2] }
}

test "loose timing is forgiven, but another rhythm is another shape" {
  degrees = [0, 2, 1, 3, 5, 4]
  expect main_motif(timed_notes(degrees, [200, 400, 300, 299, 330, 900])).earlier == [0]
  expect main_motif(timed_notes(degrees, [200, 400, 300, 300, 400, 300])).earlier == []
  expect main_motif(timed_notes(degrees, [200, 400, 300, 200, 200, 300])).earlier == []
}

test "a pair that comes twice counts on any keys if it's the whole phrase" {
  expect main_motif(even_notes([4, 2, 4, 2])) == Motif { start: 2, size: 2, earlier: [0] }
  expect main_motif(even_notes([4, 2, 3, 1])) == Motif { start: 2, size: 2, earlier: [0] }
}

test "in a longer phrase, a pair that comes again later or on other keys may be chance" {
  expect main_motif(even_notes([4, 2, 7, 4, 2, 3])) == Motif { start: 0, size: 4 }
  expect main_motif(even_notes([4, 2, 3, 1, 7])) == Motif { start: 0, size: 5 }
}

test "a pair that's played again at once is the motif, wherever it comes" {
  expect main_motif(even_notes([0, 1, 0, 1, 2])) == Motif { start: 2, size: 2, earlier: [0] }
  expect main_motif(even_notes([0, 5, 3, 5, 3, 2])) == Motif { start: 3, size: 2, earlier: [1] }
  expect main_motif(even_notes([0, 1, 2, 1, 2])) == Motif { start: 3, size: 2, earlier: [1] }
}

test "a pair's rhythm may be as loose as any other repeat's, and no looser" {
  degrees = [4, 2, 4, 2, 1, 0]
  expect main_motif(timed_notes(degrees, [200, 900, 299, 100, 300, 900])).earlier == [0]
  expect main_motif(timed_notes(degrees, [200, 300, each(300, 600), 300, 300, 600]))
    == Motif { start: 0, size: 4 }
}

test "a pair that's played again at once loses to a shape that covers more steps" {
  expect main_motif(even_notes([4, 2, 4, 2, 0, 4, 2, 4, 2, 0]))
    == Motif { start: 5, size: 5, earlier: [0] }
  expect main_motif(even_notes([7, 2, 7, 2, 0, 0, 4, 4, 5, 5]))
    == Motif { start: 8, size: 2, earlier: [4, 6] }
}

test "of two pairs that tie, he takes the first" {
  expect main_motif(even_notes([4, 2, 4, 2, 0, 3, 0, 3]))
    == Motif { start: 2, size: 2, earlier: [0] }
}

test "a short phrase that repeats nothing is its own motif" {
  expect main_motif(even_notes([3])) == Motif { start: 0, size: 1 }
  expect main_motif(even_notes([0, 1, 2, 3, 4])) == Motif { start: 0, size: 5 }
}

test "a tie goes to the longer shape" {
  // Two runs of four notes have six steps, and so do three runs of three.
  expect main_motif(even_notes([2; 9])) == Motif { start: 4, size: 4, earlier: [0] }
}

test "a short shape that keeps coming back beats a longer one that came twice" {
  phrase = even_notes([0, 4, 1, 0, 4, 1, 0, 4, 1, 3, 7, 4, 2, 6, 3])
  expect main_motif(phrase) == Motif { start: 12, size: 3, earlier: [0, 3, 6, 9] }
}

test "any four notes that are played twice are the motif" (a: Key, b: Key, c: Key, d: Key) {
  expect main_motif(even_notes([a, b, c, d, a, b, c, d]))
    == Motif { start: 4, size: 4, earlier: [0] }
}

// README.md's rule, slowly, with none of motif.stet's code. It lists every repeated shape that
// counts, and picks the best. A pair that's played again at once counts only if `hears_pairs`.
fn model_motif(phrase: [Note], hears_pairs: Bool = true) -> Motif? {
  var shapes = List<Motif>()
  for size in 2..=5 {
    for first in 0..=phrase.size - size {
      shape = phrase[first..first + size]
      var starts: List<Int> = [first]
      for start in first..=phrase.size - size {
        is_apart = starts.all(other => other + size <= start)
        if is_apart and sound_alike(shape, phrase[start..start + size]) { starts.push(start) }
      }

      is_at_once = starts == [first, first + 2] and phrase[first + 2].degree == shape[0].degree
      is_enough = size > 2 or starts.size > 2 or phrase.size == 4 or (hears_pairs and is_at_once)
      last = starts.size - 1
      if last >= 1 and is_enough {
        shapes.push(Motif { start: starts[last], size, earlier: starts[..last] })
      }
    }
  }

  shapes.sort_by(
    shape => ((shape.earlier.size + 1) * (1 - shape.size), -shape.size, shape.earlier[0])
  )
  shapes.first()
}

fn sound_alike(a: [Note], b: [Note]) -> Bool {
  for i in 0..a.size - 1 {
    if a[i + 1].degree - a[i].degree != b[i + 1].degree - b[i].degree { return false }
    (x, y) = (F64(a[i].length), F64(b[i].length))
    if x >= 1.5 * y or y >= 1.5 * x { return false }
  }

  true
}

// Few keys make repeats likely. Of the lengths, only neighbors are alike.
fn random_phrase(seed: u32) -> List<Note> {
  var rng = random.new(seed), phrase = List<Note>()
  (keys, lengths) = (2 + rng.below(7), 1 + rng.below(4))
  for _ in 0..=rng.below(24) {
    phrase.push(Note { degree: rng.below(keys), length: [200, 299, 440, 650][rng.below(lengths)] })
  }

  phrase
}

test "the main motif is the one that a slow model picks" (seed: u32) {
  phrase = random_phrase(seed)
  unrepeated = Motif { start: 0, size: if phrase.size > 5 { 4 } else { phrase.size } }
  expect main_motif(phrase) == (model_motif(phrase) else unrepeated)
}

test "a pair that's played again at once displaces no other repeat" (seed: u32) {
  phrase = random_phrase(seed)
  if model_motif(phrase, hears_pairs: false) is some(motif) { expect main_motif(phrase) == motif }
}
