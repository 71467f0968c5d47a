import random
import ./helpers { degrees_of, even_notes, notes_of, timed_notes }
import ./phrase { Length }
import ./scale { Key }

test "an unfinished phrase is walked down the scale and brought home, in its own rhythm" {
  call = timed_notes([0, 1, 2, 2, 3, 4], [200, 200, 400, 200, 200, 400])
  exchange = answer(call, 0, :up_to_sol)
  expect degrees_of(exchange.reply) == [1, 2, 3, 0, 1, 2, -1, 0, 1, -1, 0]
  expect exchange.reply.map(note => Int(note.length))
    == [200, 200, 400, 200, 200, 400, 200, 200, 400, 200, 600]
  expect exchange.ending_start == 9 and not exchange.was_settled()
}

test "a settled phrase gets a question" {
  exchange = answer(even_notes([0, 1, 2, 0, 0, 1, 2, 0]), 0, :up_to_sol)
  expect degrees_of(exchange.reply) == [-1, 0, 1, -1, -2, -1, 0, -2, -5, -4, -3]
  expect exchange.was_settled()
}

test "the top key is home too" {
  expect degrees_of(answer(even_notes([6, 7]), 0, :up_to_ti).reply) == [5, 6, 4, 5, 3, 4, 4, 5, 6]
}

test "one note is enough to be answered" {
  expect degrees_of(answer(even_notes([5]), 0, :up_to_sol).reply) == [4, 3, 2, 1, 0]
}

test "a slow motif is echoed only twice" {
  expect answer(timed_notes([4, 2], [650, 650]), 0, :up_to_sol).echoes.size == 3
  expect answer(timed_notes([4, 2], [650, 651]), 0, :up_to_sol).echoes.size == 2
}

test "the same phrase goes down another way in each of three rounds" {
  drops = [0, 1, 2].map(
    round => answer(even_notes([4, 2]), round, :up_to_sol).echoes.map(echo => echo.drop)
  )
  expect drops == [[1, 2, 3], [2, 3, 4], [1, 3, 5]]
}

// This listens as a stranger would, with no help from the exchange's own account of itself.
test "a reply starts with one of the player's steps, lower" (
  keys: List<(Key, Length)>,
  last: Key,
  round: u8,
  question: Question,
) {
  call =
    even_notes([3]) + keys.map(((degree, length)) => Note { degree, length }) + even_notes([last])
  heard = degrees_of(answer(call, round, question).reply)
  played = degrees_of(call)
  steps = List.filled_by(played.size - 1, i => (played[i], played[i + 1]))
  expect steps.any(((from, to)) => from > heard[0] and to - from == heard[1] - heard[0])
  expect [-7, 0, 7].has(heard[heard.size - 1]) == (1 <= last <= 6)
}

fn time_of(notes: [Note]) -> Int { notes.sum(note => note.length) }

test "exactly 6 s fits, and a millisecond more doesn't" {
  // Three echoes of the pair take 3,600 ms, and the question 2,400.
  expect time_of(answer(timed_notes([4, 0], [480, 720]), 0, :up_to_sol).reply) == 6000
  expect answer(timed_notes([4, 0], [481, 718]), 0, :up_to_sol).echoes.size == 2
  expect answer(timed_notes([4, 0], [479, 723]), 0, :up_to_sol).echoes.size == 2
}

test "an echo fits or not by the ending that would follow it" {
  // From re, the way home has two notes, and from fa it has three.
  expect answer(notes_of("do mi sol fa", apart: 500), 0, :up_to_sol).echoes.size == 2
  expect answer(notes_of("do mi sol la", apart: 500), 0, :up_to_sol).echoes.size == 1
}

test "one echo stays, whole and no faster, even if the reply then takes over 6 s" {
  reply = answer(notes_of("sol la fa re do", apart: 2000), 0, :up_to_sol).reply
  expect reply
    == timed_notes([3, 4, 2, 0, -1, 2, 3, 4], [2000, 2000, 2000, 2000, 2000, 500, 500, 1500])
}

test "a single echo that lands on the high ti comes home within the keys" {
  reply = answer(notes_of("sol mi la DO ti re", apart: 700), 0, :up_to_sol).reply
  expect degrees_of(reply) == [3, 1, 4, 6, 5, 7]
}

// README.md's rule, slowly: compose the whole reply, time it, and start again with an echo fewer.
fn modeled_reply(shape: [Note], round: Int, asked: Question?) -> List<Note> {
  var drops: List<Int> = [[1, 2, 3], [2, 3, 4], [1, 3, 5]][round % 3]
  if shape.size > 3 or time_of(shape) > 1300 { _ = drops.pop() }
  pulse = shape.sorted_by(note => note.length)[0].length.clamp(180, 500)
  loop {
    var reply =
      drops.flat_map(drop => shape.map(note => Note { ..note, degree: note.degree - drop }))
    landing = reply[reply.size - 1].degree
    tune = if asked is some(question) {
      question_from(landing, question)
    } else {
      cadence_from(landing)
    }

    for degree in tune { reply.push(Note { degree, length: pulse }) }
    reply[reply.size - 1].length = 3 * pulse
    if time_of(reply) <= 6000 or drops.size == 1 { return reply }
    _ = drops.pop()
  }
}

test "at any pace, each reply is what a slow model says" (
  seed: u32,
  round: u8,
  question: Question,
) {
  var rng = random.new(seed)
  keys = List.filled_by(1 + rng.below(7), _ => Int(rng.below(8)))
  for pace in 80..=1900 by 10 {
    call = timed_notes(keys, keys.map(_ => pace + 10 * rng.below(3)))
    exchange = answer(call, round, question)
    asked = if keys[keys.size - 1] % 7 == 0 { some(question) } else { none }
    expect exchange.reply == modeled_reply(exchange.shape(), round, asked)
  }
}
