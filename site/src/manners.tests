import ./helpers { duet_of, notes_of, play_round }

test "the 19th bow gains less than a degree, and the 50th about a fifth of one" {
  var duet = duet_of([]), gains = List<Int>()
  for _ in 0..50 {
    before = bow_depth(duet)
    play_round(edit duet, notes_of("mi"))
    gains.push(bow_depth(duet) - before)
  }

  expect gains[18] < 1_000_000 and 150_000 < gains[49] < 250_000
}
