// The page's state, and the clock that moves the duet along.
import ./duet { Duet, Finger, Occasion }
import ./ideas { ideas }
import ./preferences
import ./scale { Key, Mood }
import ./sound { Sound }

pub var duet = Duet()
var ideas_shown = 0

pub live is_players_turn = @duet.turn is :listening(_)

live next_due = @duet.next_due(preferences.patience.pause)

fn now() -> Int { Clock.monotonic_micros() / 1000 }

pub fn press(finger: Finger, key: Key) {
  if show_idea.running { stop() }
  strike(finger, key)
}

fn strike(finger: Finger, key: Key) {
  Sound.hush_clarinet()

  // The very first note is slow to start, so it's timed before it's sounded.
  @duet.press(finger, key, now())
  Sound.play_harp(preferences.mood.pitch(key))
}

pub fn release(finger: Finger) {
  // A phone allows sound only once the first finger has lifted.
  if not @duet.held.is_empty() { Sound.wake() }
  @duet.release(finger, now())
}

pub fn release_all() {
  for touch in copy @duet.held { release(touch.finger) }
}

pub fn play_again(round: Size, occasion: Occasion) {
  proved require occasion != :reply

  Sound.hush_clarinet()
  @duet.play_again(round, occasion, now())
}

pub fn stop() {
  show_idea.stop()
  Sound.hush_clarinet()
  @duet.stop()
}

pub fn start_over() {
  stop()
  @duet = Duet()
}

// Plays a phrase on the keys. It runs on through the pause, so that a key that's pressed then
// begins a phrase of the player's own.
pub action show_idea() {
  skip if running

  if @is_players_turn { return }
  idea = ideas[@ideas_shown % ideas.size]
  @ideas_shown += 1
  for note in idea {
    strike(:unseen, note.degree)
    await sleep(Duration.from_ms(note.length))
    release(:unseen)
  }

  await until not @is_players_turn
}

// Moves the duet along, and sounds the note that's due, if there is one.
fn tick() {
  // His note goes to the clarinet and the player's to the harp, once, and nothing else does.
  claim Duet.advance.calls.size == 1
  claim if succeeds {
    last Duet.advance returned cue
      and Sound.play_clarinet.calls.size == (if cue?.voice == :maestro { 1 } else { 0 })
      and Sound.play_harp.calls.size == (if cue?.voice == :player { 1 } else { 0 })
  }

  claim before Sound.play_clarinet(pitch, length) {
    last Duet.advance returned some(cue)
      and length == cue.note.length
      and last Mood.pitch(_, degree) returned tuned
      and degree == cue.note.degree
      and pitch == tuned
  }

  cue = @duet.advance(now(), preferences.patience.pause) else return
  pitch = preferences.mood.pitch(cue.note.degree)
  match cue.voice {
    :player => Sound.play_harp(pitch)
    :maestro => Sound.play_clarinet(pitch, cue.note.length)
  }
}

task keep_time {
  restart on @next_due

  while @next_due is some(due) {
    await sleep(Duration.from_ms(max(due - now(), 1)))
    tick()
  }
}

// A key that's let go in another window is never reported, and he would wait for it forever.
task release_on_leaving {
  loop {
    await Window.wait_for(["blur"])
    release_all()
  }
}
