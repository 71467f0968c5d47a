// The page's state, and the clock that moves the duet along.
import browser
import storage
import ./duet { Duet, Holder, Occasion, SavedRound }
import ./ideas { ideas }
import ./preferences
import ./scale { Key, Mood }
import ./sound { Sound }

// Each tab has a duet of its own, so that none can overwrite another's.
live saved = storage.slot("duet", List<SavedRound>(), area: :tab)

pub var duet = Duet.resume(@saved.value)
var ideas_shown = 0

pub live is_players_turn = @duet.is_players_turn()

live to_save = @duet.to_save()
live next_due = @duet.next_due(preferences.patience.pause)

fn now() -> Int { Clock.monotonic_micros() / 1000 }

fn time_until(due: Int) -> Duration { Duration.from_ms(max(due - now(), 1)) }

// An event's stamp is on the same clock as `now`. A busy page hears a key late, above all while the
// first note is starting, so only the stamps have the player's rhythm.
fn time_of(stamp: F64) -> Int { stamp.to_int() else panic("an event's stamp is finite") }

pub fn press(holder: Holder, key: Key, stamp: F64) {
  if show_idea.running { stop() }
  strike(holder, key, time_of(stamp))
}

pub fn release(holder: Holder, stamp: F64) { lift(holder, time_of(stamp)) }

fn strike(holder: Holder, key: Key, at: Int) {
  Sound.hush_clarinet()
  @duet.press(holder, key, at)
  Sound.play_harp(preferences.mood.pitch(key))
}

fn lift(holder: Holder, at: Int) {
  // A phone allows sound only once the first finger has lifted.
  if not @duet.held.is_empty() { Sound.wake() }
  @duet.release(holder, at)
}

pub fn release_all() {
  for hold in copy @duet.held { lift(hold.holder, now()) }
}

pub fn play_again(round: Size, occasion: Occasion) {
  proved require occasion != :reply

  // After a reload this may be the first sound, which is slow to start.
  Sound.wake()
  Sound.hush_clarinet()
  @duet.play_again(round, occasion, now())
}

pub fn play_finale() {
  Sound.wake()
  Sound.hush_clarinet()
  @duet.play_finale(now())
}

pub fn stop() {
  show_idea.stop()
  Sound.hush_clarinet()
  @duet.stop()
}

pub fn start_over() {
  stop()
  @duet = Duet()
}

// Plays a phrase on the keys. It runs on through the pause and his bow, so that a key that's
// pressed then begins a phrase of the player's own.
pub action show_idea() {
  skip if running

  if @is_players_turn { return }
  idea = ideas[@ideas_shown % ideas.size]
  @ideas_shown += 1
  var at = now()
  for note in idea {
    strike(:demonstration, note.degree, at)
    at += note.length
    await sleep(time_until(at))
    lift(:demonstration, at)
  }

  await until not @is_players_turn
}

// Moves the duet along, and sounds the note that's due, if there is one.
fn tick() {
  // His note goes to the clarinet and the player's to the harp, once, and nothing else does.
  claim Duet.advance.calls.size == 1
  claim if succeeds {
    last Duet.advance returned cue
      and Sound.play_clarinet.calls.size == (if cue?.voice == :maestro { 1 } else { 0 })
      and Sound.play_harp.calls.size == (if cue?.voice == :player { 1 } else { 0 })
  }

  claim before Sound.play_clarinet(pitch, length) {
    last Duet.advance returned some(cue)
      and length == cue.note.length
      and last Mood.pitch(_, degree) returned tuned
      and degree == cue.note.degree
      and pitch == tuned
  }

  claim before Sound.play_harp(pitch) {
    last Duet.advance returned some(cue)
      and last Mood.pitch(_, degree) returned tuned
      and degree == cue.note.degree
      and pitch == tuned
  }

  cue = @duet.advance(now(), preferences.patience.pause) else return
  pitch = preferences.mood.pitch(cue.note.degree)
  match cue.voice {
    :player => Sound.play_harp(pitch)
    :maestro => Sound.play_clarinet(pitch, cue.note.length)
  }
}

task keep_time {
  restart on @next_due

  while @next_due is some(due) {
    await sleep(time_until(due))
    tick()
  }
}

task keep_duet {
  restart on @to_save

  if @to_save != @saved.value { @saved.set(@to_save) }
}

// A key that's let go elsewhere or in a menu is never reported, and he would wait forever.
task release_on_leaving {
  // A long touch asks for a menu too, but its key refuses, and stays down.
  window.on_contextmenu(event => if not event.default_prevented { release_all() })
  loop {
    // A page that the browser keeps for Back and Forward is hidden, but never loses the focus.
    await Window.wait_for(["blur", "pagehide", "visibilitychange"])
    release_all()
  }
}
