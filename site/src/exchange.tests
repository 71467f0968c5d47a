import ./helpers { degrees_of, even_notes, timed_notes }
import ./phrase { Length }
import ./scale { Key }

test "an unfinished phrase is walked down the scale and brought home, in its own rhythm" {
  call = timed_notes([0, 1, 2, 2, 3, 4], [200, 200, 400, 200, 200, 400])
  exchange = answer(call, 0, :up_to_sol)
  expect degrees_of(exchange.reply) == [1, 2, 3, 0, 1, 2, -1, 0, 1, -1, 0]
  expect exchange.reply.map(note => Int(note.length))
    == [200, 200, 400, 200, 200, 400, 200, 200, 400, 200, 600]
  expect exchange.ending_start == 9 and not exchange.was_settled()
}

test "a settled phrase gets a question" {
  exchange = answer(even_notes([0, 1, 2, 0, 0, 1, 2, 0]), 0, :up_to_sol)
  expect degrees_of(exchange.reply) == [-1, 0, 1, -1, -2, -1, 0, -2, -5, -4, -3]
  expect exchange.was_settled()
}

test "the top key is home too" {
  expect degrees_of(answer(even_notes([6, 7]), 0, :up_to_ti).reply) == [5, 6, 4, 5, 3, 4, 4, 5, 6]
}

test "one note is enough to be answered" {
  expect degrees_of(answer(even_notes([5]), 0, :up_to_sol).reply) == [4, 3, 2, 1, 0]
}

test "a slow motif is echoed only twice" {
  expect answer(timed_notes([4, 2], [650, 650]), 0, :up_to_sol).echoes.size == 3
  expect answer(timed_notes([4, 2], [650, 651]), 0, :up_to_sol).echoes.size == 2
}

test "the same phrase goes down another way in each of three rounds" {
  drops = [0, 1, 2].map(
    round => answer(even_notes([4, 2]), round, :up_to_sol).echoes.map(echo => echo.drop)
  )
  expect drops == [[1, 2, 3], [2, 3, 4], [1, 3, 5]]
}

// This listens as a stranger would, with no help from the exchange's own account of itself.
test "a reply starts with one of the player's steps, lower" (
  keys: List<(Key, Length)>,
  last: Key,
  round: u8,
  question: Question,
) {
  call =
    even_notes([3]) + keys.map(((degree, length)) => Note { degree, length }) + even_notes([last])
  heard = degrees_of(answer(call, round, question).reply)
  played = degrees_of(call)
  steps = List.filled_by(played.size - 1, i => (played[i], played[i + 1]))
  expect steps.any(((from, to)) => from > heard[0] and to - from == heard[1] - heard[0])
  expect [-7, 0, 7].has(heard[heard.size - 1]) == (1 <= last <= 6)
}
