import ./helpers { degrees_of, duet_of }
import ./playback { Voice }

const pause = 1000

fn tap(edit duet: Duet, key: Key, now: Int) {
  duet.press(:mouse, key, now)
  duet.release(:mouse, now + 50)
}

// Plays "sol mi", whose last key is let go at 350.
fn after_a_phrase() -> Duet {
  var duet = Duet()
  tap(edit duet, 4, 0)
  tap(edit duet, 2, 300)
  duet
}

// Takes up to `steps` steps, each on time, and returns when each note came, whose it was and its
// degree.
fn listen(edit duet: Duet, steps: Int = 100) -> List<(Int, Voice, Int)> {
  var heard = List<(Int, Voice, Int)>()
  for _ in 0..steps {
    now = duet.next_due(pause) else break
    if duet.advance(now, pause) is some(cue) { heard.push((now, cue.voice, cue.note.degree)) }
  }

  heard
}

test "he waits out the pause, bows, and plays each note on time" {
  var duet = after_a_phrase()
  expect duet.advance(1349, pause) is none and duet.rounds.is_empty()
  heard = listen(edit duet)
  expect heard.map(cue => cue.0) == [2050, 2350, 2650, 2950, 3250, 3550, 3850, 4150]
  expect heard.map(cue => cue.2) == [3, 1, 2, 0, 1, -1, 1, 0]
  expect heard.all(cue => cue.1 == :maestro) and duet.turn is :waiting
}

test "the pause begins when the last finger lifts" {
  var duet = Duet()
  duet.press(:touch(1), 3, 0)
  duet.press(:keyboard("KeyF"), 3, 100)
  duet.release(:touch(1), 200)
  expect duet.next_due(pause) is none
  duet.release(:keyboard("KeyF"), 5000)
  duet.release(:touch(9), 5500)
  expect duet.next_due(pause) == 6000
}

test "a key cuts the reply short, and begins a new phrase" {
  var duet = after_a_phrase()
  expect listen(edit duet, steps: 4).size == 3
  tap(edit duet, 6, 2700)
  _ = listen(edit duet)
  expect duet.rounds[0].cut_at == 3 and duet.rounds[1].cut_at is none
  expect degrees_of(duet.rounds[1].exchange.call) == [6]
}

test "a reply that has reached its last note counts as whole, and so does one that's replayed" {
  var duet = after_a_phrase()
  expect listen(edit duet, steps: 9).size == 8
  duet.play_again(0, :replay, 4200)
  _ = listen(edit duet, steps: 4)
  tap(edit duet, 6, 6000)
  expect duet.rounds[0].cut_at is none
}

test "a replay is one round in both voices, and an encore goes on to the next" {
  var duet = Duet()
  for key in [5, 4] {
    tap(edit duet, key, 0)
    _ = listen(edit duet)
  }

  duet.play_again(0, :replay, 9000)
  expect listen(edit duet).map(cue => cue.2) == [5, 4, 3, 2, 1, 0]
  duet.play_again(0, :encore, 20_000)
  encore = listen(edit duet)
  expect encore.map(cue => cue.2) == [5, 4, 3, 2, 1, 0, 4, 2, 1, 0, 1, -1, 0]
  expect encore.filter(cue => cue.1 == :player).map(cue => cue.2) == [5, 4]
}

test "a finale has no gaps, and the curtains close when its last note is over" {
  var duet = duet_of(["do mi sol", "DO ti la"])
  duet.play_finale(10_000)
  heard = listen(edit duet, steps: 12)
  expect heard.map(cue => cue.0) == List.filled_by(12, i => 10_000 + 300 * i)
  expect heard.filter(cue => cue.1 == :player).map(cue => cue.2) == [0, 2, 4, 7, 6, 5]
  expect heard.filter(cue => cue.1 == :maestro).map(cue => cue.2) == [-4, -2, 0, 2, 1, 0]
  expect duet.advance(15_299, pause) is none and duet.turn is :concluding(_)
  expect duet.advance(15_300, pause) is none and duet.turn is :curtain_call(_)
}

test "each question is new, whatever came between" {
  var duet = Duet()
  for key in [0, 3, 3, 3, 0, 0] {
    tap(edit duet, key, 0)
    _ = listen(edit duet)
  }

  expect duet.rounds.map(round => last_degree(round.exchange.reply).floor_mod(7))
    == [4, 0, 0, 0, 1, 6]
}

type Step = press(Bool, Key) | release(Bool) | wait(u8) | encore | finale | stop

test "with two fingers in any order, he's silent while either is down" (steps: List<Step>) {
  var duet = Duet(), now = 0, down = Set<Bool>()
  for step in steps {
    match step {
      :press(is_left, key) => {
        duet.press(:keyboard("{is_left}"), key, now)
        _ = down.add(is_left)
      }
      :release(is_left) => {
        duet.release(:keyboard("{is_left}"), now)
        _ = down.swap_remove(is_left)
      }
      :wait(time) => now += 100 * Int(time)
      :encore => duet.play_again(0, :encore, now)
      :finale => duet.play_finale(now)
      :stop => if down.is_empty() { duet.stop() }
    }

    expect duet.advance(now, pause) is none or down.is_empty()
    expect duet.held.size == down.size
  }
}

// This goes by the taps and his notes alone. A tap is let go after 50, and his bow takes 700.
test "however taps are spaced, all that come before his first note are one phrase" (
  taps: List<(Key, u8)>,
) {
  var duet = Duet(), now = 0, unanswered = List<Int>(), phrases = List<List<Int>>()
  for (key, rest) in taps {
    tap(edit duet, key, now)
    unanswered.push(key)
    silence = 10 * Int(rest)
    now += 50 + silence

    var has_played = false
    while duet.next_due(pause) is some(due) and due <= now {
      if duet.advance(due, pause) is not none { has_played = true }
    }

    expect has_played == (silence >= pause + 700)
    if has_played {
      phrases.push(unanswered[max(unanswered.size - 24, 0)..])
      unanswered.clear()
    }

    expect duet.to_save().map(round => degrees_of(round.call)) == phrases
  }
}

test "a duet that's saved and resumed has the same replies, and goes on the same way" (
  phrases: List<(List<Key>, u8)>,
) {
  var unbroken = Duet(), resumed = Duet()
  for (keys, steps) in phrases {
    play_and_stop(edit unbroken, keys, steps % 16)
    play_and_stop(edit resumed, keys, steps % 16)

    // Only one of them has a finale between its phrases, and that changes nothing either.
    resumed.play_finale(0)
    _ = listen(edit resumed, steps: steps / 8)
    resumed = Duet.resume(json.decode<List<SavedRound>>(json.encode(resumed.to_save())))
    expect resumed.rounds == unbroken.rounds and resumed.notes_heard() == unbroken.notes_heard()
  }
}

fn play_and_stop(edit duet: Duet, keys: [Key], steps: Int) {
  for i, key in keys { tap(edit duet, key, 30 * i * i) }
  _ = listen(edit duet, steps: steps)
  duet.stop()
}
