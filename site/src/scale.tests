test "degrees have the same names in every octave" {
  expect [0, 1, 2, 3, 4, 5, 6, 7].map(syllable).join(" ") == "do re mi fa sol la ti do"
  expect [-1, -3, -7].map(syllable).join(" ") == "ti sol do"
}

test "the sunny scale is F major, below the keys too" {
  pitches = [-7, -4, -1, 0, 1, 2, 3, 4, 5, 6, 7].map(degree => Mood.sunny.pitch(degree))
  expect pitches == [53, 58, 64, 65, 67, 69, 70, 72, 74, 76, 77]
}

test "in every mood, home is an F and a lower degree sounds lower" (mood: Mood) {
  expect mood.pitch(0) == 65
  for degree in lowest_degree..highest_degree { expect mood.pitch(degree) < mood.pitch(degree + 1) }
}
