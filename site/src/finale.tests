import ./helpers { degrees_of, duet_of, play_round, random_duet, steps_of, timed_notes }
import ./scale { syllable }

// Each pair's exchange, its notes and how far they move.
fn outline(phrases: [Str]) -> List<Text> {
  compose_finale(duet_of(phrases).rounds).map(pair => {
    names = (pair.call + pair.reply).map(note => syllable(note.degree))
    "{pair.first + 1}: {names.join(" ")}, {pair.drop} lower"
  })
}

test "he picks the three themes that he borrowed most, the older on a tie, and the oldest is first" {
  expect outline(["do mi sol", "DO ti la", "do fa re", "sol sol mi", "la la fa re"]) == [
    "1: do mi sol fa la do, 4 lower",
    "2: do ti la mi re do, 5 lower",
    "4: la la fa mi mi do, 3 lower",
  ]
}

test "with fewer themes he takes them all, and one that ends on home falls an octave" {
  expect outline(["sol mi do", "mi fa sol mi re do", "la"])
    == ["1: sol mi do sol mi do, 7 lower", "2: mi fa sol la ti do, 4 lower"]
  expect outline(["la ti DO"]) == ["1: la ti do la ti do, 7 lower"]
}

test "with no theme, he takes the shape that he borrowed last" {
  expect outline(["DO ti DO ti la"]) == ["1: do ti re do, 6 lower"]
  expect outline(["sol mi", "sol mi", "re"]) == ["3: re do, 1 lower"]
}

test "a theme has the rhythm that he last borrowed, and only his very last note is drawn out" {
  var duet = duet_of(["do mi sol", "DO ti la"])
  play_round(edit duet, timed_notes([1, 3, 5, 2], [600, 100, 200, 300]), heard: 1)
  pairs = compose_finale(duet.rounds)
  expect pairs.flat_map(pair => pair.call + pair.reply).map(note => Int(note.length))
    == [600, 100, 200, 600, 100, 200, 300, 300, 300, 300, 300, 2000]
}

// README.md's rules, slowly, with none of finale.stet's code.
test "the finale is what a slow model says" (seed: u32) {
  rounds = random_duet(seed).rounds
  var borrowings = Map<List<Int>, List<Int>>()
  for i, round in rounds {
    shape = round.exchange.shape()
    if shape.size >= 3 { borrowings.get_or_insert(steps_of(shape), []).push(i) }
  }

  var picked = borrowings.values().sorted_by(list => (-list.size, list[0]))
  picked.truncate(3)
  picked.sort_by(list => list[0])
  if picked.is_empty() { picked.push([rounds.size - 1]) }

  pairs = compose_finale(rounds)
  expect pairs.map(pair => Int(pair.first)) == picked.map(list => list[0])
  for i, list in picked {
    shape = rounds[list[list.size - 1]].exchange.shape()
    var answer = degrees_of(shape).map(degree => degree - 1)
    while answer[answer.size - 1] % 7 != 0 { answer = answer.map(degree => degree - 1) }
    expect pairs[i].call == shape and degrees_of(pairs[i].reply) == answer
  }
}
