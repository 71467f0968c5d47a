import ./helpers { even_notes, timed_notes }
import ./scale { Key }

test "a shape is found again on another degree" {
  expect main_motif(even_notes([0, 1, 2, 2, 3, 4])) == Motif { start: 3, size: 3, earlier: [0] }
}

test "a motif needn't open the phrase, or close it" {
  phrase = even_notes([7, 0, 2, 1, 5, 3, 5, 4, 4])
  expect main_motif(phrase) == Motif { start: 5, size: 3, earlier: [1] }
}

test "Frère Jacques has a motif of four notes, and Twinkle, Twinkle has one of two" {
  expect main_motif(even_notes([0, 1, 2, 0, 0, 1, 2, 0]))
    == Motif { start: 4, size: 4, earlier: [0] }
  expect main_motif(even_notes([0, 0, 4, 4, 5, 5, 4]))
    == Motif { start: 4, size: 2, earlier: [0, 2] }
}

test "loose timing is forgiven, but another rhythm is another shape" {
  degrees = [0, 2, 1, 3, 5, 4]
  expect main_motif(timed_notes(degrees, [200, 400, 300, 299, 330, 900])).earlier == [0]
  expect main_motif(timed_notes(degrees, [200, 400, 300, 300, 400, 300])).earlier == []
  expect main_motif(timed_notes(degrees, [200, 400, 300, 200, 200, 300])).earlier == []
}

test "a pair that comes twice counts on any keys if it's the whole phrase" {
  expect main_motif(even_notes([4, 2, 4, 2])) == Motif { start: 2, size: 2, earlier: [0] }
  expect main_motif(even_notes([4, 2, 3, 1])) == Motif { start: 2, size: 2, earlier: [0] }
}

test "in a longer phrase, a pair that comes again later or on other keys may be chance" {
  expect main_motif(even_notes([4, 2, 7, 4, 2, 3])) == Motif { start: 0, size: 4 }
  expect main_motif(even_notes([4, 2, 3, 1, 7])) == Motif { start: 0, size: 5 }
}

test "a pair that's played again at once is the motif, wherever it comes" {
  expect main_motif(even_notes([0, 1, 0, 1, 2])) == Motif { start: 2, size: 2, earlier: [0] }
  expect main_motif(even_notes([0, 5, 3, 5, 3, 2])) == Motif { start: 3, size: 2, earlier: [1] }
  expect main_motif(even_notes([0, 1, 2, 1, 2])) == Motif { start: 3, size: 2, earlier: [1] }
}

test "a pair's rhythm may be as loose as any other repeat's, and no looser" {
  degrees = [4, 2, 4, 2, 1, 0]
  expect main_motif(timed_notes(degrees, [200, 900, 299, 100, 300, 900])).earlier == [0]
  expect main_motif(timed_notes(degrees, [200, 300, each(300, 600), 300, 300, 600]))
    == Motif { start: 0, size: 4 }
}

test "a pair that's played again at once loses to a shape that covers more steps" {
  expect main_motif(even_notes([4, 2, 4, 2, 0, 4, 2, 4, 2, 0]))
    == Motif { start: 5, size: 5, earlier: [0] }
  expect main_motif(even_notes([7, 2, 7, 2, 0, 0, 4, 4, 5, 5]))
    == Motif { start: 8, size: 2, earlier: [4, 6] }
}

test "of two pairs that tie, he takes the first" {
  expect main_motif(even_notes([4, 2, 4, 2, 0, 3, 0, 3]))
    == Motif { start: 2, size: 2, earlier: [0] }
}

test "a short phrase that repeats nothing is its own motif" {
  expect main_motif(even_notes([3])) == Motif { start: 0, size: 1 }
  expect main_motif(even_notes([0, 1, 2, 3, 4])) == Motif { start: 0, size: 5 }
}

test "a tie goes to the longer shape" {
  // Two runs of four notes have six steps, and so do three runs of three.
  expect main_motif(even_notes([2; 9])) == Motif { start: 4, size: 4, earlier: [0] }
}

test "a short shape that keeps coming back beats a longer one that came twice" {
  phrase = even_notes([0, 4, 1, 0, 4, 1, 0, 4, 1, 3, 7, 4, 2, 6, 3])
  expect main_motif(phrase) == Motif { start: 12, size: 3, earlier: [0, 3, 6, 9] }
}

test "any four notes that are played twice are the motif" (a: Key, b: Key, c: Key, d: Key) {
  expect main_motif(even_notes([a, b, c, d, a, b, c, d]))
    == Motif { start: 4, size: 4, earlier: [0] }
}
