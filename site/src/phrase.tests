import ./helpers { degrees_of, timed_notes }

test "a note lasts until the next, and the last is as long as the longest" {
  var recording = Recording(0, 1000)
  recording.add(2, 1500)
  recording.add(4, 1700)
  expect recording.phrase(1750) == timed_notes([0, 2, 4], [500, 200, 500])
}

test "a last note that's held keeps its length, up to a limit" {
  expect Recording(3, 0).phrase(20) == timed_notes([3], [400])
  expect Recording(3, 0).phrase(900) == timed_notes([3], [900])
  expect Recording(3, 0).phrase(60_000) == timed_notes([3], [2000])
}

test "a chord becomes a ripple" {
  var recording = Recording(0, 0)
  recording.add(2, 0)
  recording.add(4, 3)
  expect recording.phrase(503) == timed_notes([0, 2, 4], [80, 80, 500])
}

test "a long ramble keeps its last 24 notes" {
  var recording = Recording(0, 0)
  for i in 1..30 { recording.add(i % 8, i * 200) }
  expect degrees_of(recording.phrase(6000)) == List.filled_by(24, i => (i + 6) % 8)
}
