// The two ways for a reply to end: a cadence that comes home, or a question that doesn't.
import ./scale { is_home, octave }

// A degree that the last echo of a motif can end on, and so where an ending sets out from.
pub type Landing = Int where -5 <= it <= 6

pub table Question | tune: [Int] {
  up_to_sol        | [2, 3, 4]
  around_to_re     | [2, 0, 1]
  up_to_ti         | [4, 5, 6]
  leap_to_la       | [3, 2, 5]
}

pub table question_after(question: Question) -> Question {
  :up_to_sol    => :around_to_re
  :around_to_re => :up_to_ti
  :up_to_ti     => :leap_to_la
  :leap_to_la   => :up_to_sol
}

// The question that he asks once he has asked `n` others.
pub spec fn nth_question(n: Int) -> Question {
  match n.floor_mod(4) {
    0 => :up_to_sol
    1 => :around_to_re
    2 => :up_to_ti
    else => :leap_to_la
  }
}

// The way home from each degree of an octave. From next door it circles home first, so that the
// arrival is heard as an ending.
table way_home(degree: Int) -> List<Int> {
  0    => [1, -1, 0]
  1    => [-1, 0]
  2    => [1, 0]
  3    => [2, 1, 0]
  4    => [5, 6, 7]
  5    => [6, 7]
  else => [8, 7]
}

pub fn cadence_from(landing: Landing) -> List<Int> {
  claim 2 <= result.size <= 3 and is_home(result[result.size - 1])
  claim every degree in result { -7 <= degree <= 7 }
  claim (result[0] - landing).abs() <= 2

  // The score and the keys end at the high do, so from the ti below it he can't circle above.
  if landing == 6 { return [5, 7] }
  home_below = landing - landing.floor_mod(octave)
  way_home(landing - home_below).map(degree => home_below + degree)
}

// Asks the question in the nearer octave of the score. Like a spoken one, it rises at the end.
pub fn question_from(landing: Landing, question: Question) -> List<Int> {
  claim result.size == 3 and not is_home(result[2]) and result[2] > result[1]
  claim every degree in result { -7 <= degree <= 7 }
  claim (result[0] - landing).abs() <= if landing == 6 { 4 } else { 3 }
  claim result[2].floor_mod(7) == question.tune[2]

  drop = if question.tune[0] - landing > 3 { octave } else { 0 }
  question.tune.map(degree => degree - drop)
}
