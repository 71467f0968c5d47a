// Composes the Maestro's reply to a phrase. The rules of a reply are claims on `Exchange`, so there
// is no way to make one that breaks them.
import ./endings { Question, cadence_from, question_from }
import ./motif {
  Motif, has_run_twice_in_a_row, is_main_motif, longest_motif, main_motif, really_repeats,
}
import ./phrase { Note, Phrase, last_degree }
import ./scale { highest_degree, is_home, lowest_degree, within_reach }

// A motif that's over within this many milliseconds is echoed three times, and any other twice.
const brief_motif = 1300

// He leaves out echoes to keep a reply within this many milliseconds.
const longest_reply = 6000

// The motif as it's played from note `start` of a reply, `drop` degrees lower than the player's.
pub data Echo { start: Size, drop: Int }

// What a phrase can earn by how it opens. A theme has `size` notes, and `first` is the round that
// first borrowed it, counting from 0.
pub type Credit = question | theme(first: Size, size: Size)

// How many notes earned it.
pub fn Credit.size(self) -> Int {
  match self {
    :question => 3
    :theme(_, size) => size
  }
}

// A phrase and its reply. The reply is some echoes of the motif, and then an ending.
pub type Exchange {
  pub readonly call: Phrase,
  pub readonly credit: Credit?,
  pub readonly motif: Motif,
  pub readonly reply: List<Note>,
  pub readonly echoes: List<Echo>,
  pub readonly ending_start: Size,
}
  // The reply opens with a run of the player's own notes, and repeats it lower each time.
  claim min(2, @call.size) <= @motif.size <= 5 and @motif.start + @motif.size <= @call.size
  claim @echoes.size >= 1 and @echoes[0].start == 0 and @echoes[0].drop >= 1
  claim every i in 1..@echoes.size { @echoes[i].drop > @echoes[i - 1].drop }
  claim every echo in @echoes {
    is_echoed(@call[@motif.start..@motif.start + @motif.size], @reply, echo)
  }
  // That run is the main motif, which no other repeated shape beats. With no repeat, it's the
  // opening that earned the credit, if there is one.
  claim is_main_motif(@motif, @call, @credit?.size())
  claim if @credit is some(credit) { 3 <= credit.size() <= @call.size }
  // Whatever is reported as a repeat has the motif's steps, and a like rhythm.
  claim really_repeats(@motif, @call)
  // A player who plays a shape twice in a row is never told that nothing repeated.
  claim if has_run_twice_in_a_row(@call) { @motif.times_played() >= 2 }
  // The echoes follow one another, and an ending of two or three notes comes right after them.
  claim every i, echo in @echoes { echo.start == i * @motif.size }
  claim @echoes.size <= 3 and @ending_start == @echoes.size * @motif.size
  claim 2 <= @reply.size - @ending_start <= 3
  // An unfinished phrase gets a settled ending, and a settled one gets a question, which rises.
  claim is_home(last_degree(@reply)) == not is_home(last_degree(@call))
  claim if is_home(last_degree(@call)) { last_degree(@reply) > @reply[@reply.size - 2].degree }
  claim if is_home(last_degree(@call)) { @reply.size == @ending_start + 3 }
  // No note is too low to hear or off the score, and he never hogs the stage.
  claim every note in @reply { lowest_degree <= note.degree <= highest_degree }
  claim @reply.size <= 13
  // A reply fits in six seconds, unless it's down to the echo that he never leaves out.
  claim time_of(@reply) <= if @echoes.size == 1 { 12_500 } else { 6000 }

spec fn is_echoed(run: [Note], reply: [Note], echo: Echo) -> Bool {
  echo.start + run.size <= reply.size and every i in 0..run.size {
    reply[echo.start + i].degree == run[i].degree - echo.drop
      and reply[echo.start + i].length == run[i].length
  }
}

spec fn time_of(notes: [Note]) -> Int { notes.sum(note => note.length) }

// How many echoes a shape gets when there's time for them all.
spec fn usual_echoes(shape: [Note]) -> Int {
  if shape.size <= 3 and time_of(shape) <= 1300 { 3 } else { 2 }
}

// How far echo `i` of a round drops, counting both from 0.
spec fn usual_drop(round: Int, i: Int) -> Int {
  match round.floor_mod(3) {
    0 => 1 + i
    1 => 2 + i
    else => 1 + 2 * i
  }
}

// The ending that sets out from where an echo lands, if the shape has dropped so far.
spec fn usual_ending(shape: [Note], drop: Int, asked: Question?) -> [Note] {
  require shape.size >= 1 and -5 <= shape[shape.size - 1].degree - drop <= 6

  landing = shape[shape.size - 1].degree - drop
  if asked is some(question) {
    in_tempo(question_from(landing, question), shape)
  } else {
    in_tempo(cadence_from(landing), shape)
  }
}

// `round` counts the exchanges before this one, so that the same phrase gets a different descent.
// `question` is what he asks if the phrase has already come home.
pub fn answer(call: Phrase, round: Size, question: Question, credit: Credit? = none) -> Exchange {
  require if credit is some(earned) { 3 <= earned.size() <= min(call.size, longest_motif) }
  claim result.call == call and result.credit == credit
  claim if result.was_settled() { last_degree(result.reply).floor_mod(7) == question.tune[2] }
  claim never panics

  // The echoes that stay are the first ones, and the ending sets out from the last of them.
  spec shape = result.shape()
  spec to_ask = if result.was_settled() { some(question) } else { none }
  claim result.echoes.size <= usual_echoes(shape)
  claim every i, echo in result.echoes { echo.drop == usual_drop(round, i) }
  claim result.reply[result.ending_start..]
    == usual_ending(shape, usual_drop(round, result.echoes.size - 1), to_ask)

  // With any more of its echoes, the reply would be too long. So one that fits whole has them all.
  claim if result.echoes.size < 2 {
    2 * time_of(shape) + time_of(usual_ending(shape, usual_drop(round, 1), to_ask)) > 6000
  }

  claim if result.echoes.size < 3 and usual_echoes(shape) == 3 {
    3 * time_of(shape) + time_of(usual_ending(shape, usual_drop(round, 2), to_ask)) > 6000
  }

  // A question lights the same keys wherever he lands, so leaving out an echo changes no credit.
  claim if result.was_settled() {
    every i in 0..3 {
      within_reach(result.reply[result.ending_start + i].degree) == question.tune[i]
    }
  }

  motif = main_motif(call, credited: credit?.size())
  run = call[motif.start..motif.start + motif.size]
  asked = if is_home(last_degree(call)) { some(question) } else { none }
  var reply = List<Note>(), echoes = List<Echo>()
  for i, drop in drops_that_fit(run, round, asked) {
    // The sizes show that the lists stay small, so that the duet's proofs know that this returns.
    invariant echoes.size == i and reply.size == i * run.size
    invariant every echo in echoes { is_echoed(run, reply, echo) }

    echoes.push(Echo { start: reply.size, drop })
    reply.extend(lowered(run, drop))
  }

  prove time_of(reply) == echoes.size * time_of(run)
  ending_start = reply.size
  reply.extend(ending_after(run, echoes[echoes.size - 1].drop, asked))
  Exchange { call, credit, motif, reply, echoes, ending_start }
}

// Whether it was the player who brought it home.
pub fn Exchange.was_settled(self) -> Bool {
  claim result == (@call[@call.size - 1].degree is 0 | 7)

  is_home(last_degree(@call))
}

// The notes that he borrowed, as they were played.
pub fn Exchange.shape(self) -> [Note] {
  claim result.size == @motif.size and every i, note in result { note == @call[@motif.start + i] }
  claim every note in result { 0 <= note.degree <= 7 }

  @call[@motif.start..@motif.start + @motif.size]
}

// How many notes the call and the reply have between them.
pub fn Exchange.note_count(self) -> Int {
  claim result == (@call + @reply).size
  claim never panics

  @call.size + @reply.size
}

// How far each of his echoes drops. He plays as many as there's time for.
fn drops_that_fit(run: [Note], round: Size, asked: Question?) -> List<Int> {
  (first, second, third) = descent(round)
  if is_brief(run) and fits(run, 3, third, asked) { return [first, second, third] }
  if fits(run, 2, second, asked) { return [first, second] }

  // The first echo stays even if it doesn't fit, or the reply would have nothing of the player's.
  [first]
}

// How many degrees each echo drops.
fn descent(round: Size) -> (Int, Int, Int) {
  match round % 3 {
    0 => (1, 2, 3)
    1 => (2, 3, 4)
    else => (1, 3, 5)
  }
}

fn is_brief(run: [Note]) -> Bool { run.size <= 3 and duration(run) <= brief_motif }

// Whether there's time for `count` echoes and an ending. Its length depends on where they land.
fn fits(run: [Note], count: Int, last_drop: Int, asked: Question?) -> Bool {
  require 1 <= run.size <= 5 and 2 <= count <= 3 and -5 <= last_degree(run) - last_drop <= 6
  claim result == (count * time_of(run) + time_of(usual_ending(run, last_drop, asked)) <= 6000)
  claim never panics

  count * duration(run) + duration(ending_after(run, last_drop, asked)) <= longest_reply
}

fn duration(notes: [Note]) -> Int { notes.sum(note => note.length) }

fn lowered(run: [Note], drop: Int) -> List<Note> {
  claim time_of(result) == time_of(run)

  run.map(note => Note { ..note, degree: note.degree - drop })
}

// What follows an echo that dropped so far: the question if one is asked, and else the way home.
fn ending_after(run: [Note], drop: Int, asked: Question?) -> List<Note> {
  landing = last_degree(run) - drop
  tune = if asked is some(question) {
    question_from(landing, question)
  } else {
    cadence_from(landing)
  }

  in_tempo(tune, run)
}

// An ending moves at the pace of the motif's quickest note, and lingers on its last.
fn in_tempo(ending: [Int], run: [Note]) -> List<Note> {
  require run.size >= 1
  claim never panics

  quickest: Int = run.map(note => note.length).min() else panic("a motif has at least one note")
  pulse = quickest.clamp(180, 500)
  List.filled_by(ending.size, i => Note {
    degree: ending[i],
    length: if i == ending.size - 1 { 3 * pulse } else { pulse },
  })
}
