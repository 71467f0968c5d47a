import random
import test_tabs { BrowserTab, css, open_tab, wait }
import ./duet { Duet }
import ./phrase { Note }
import ./sound { Sound }

// Makes notes that all last 300 milliseconds.
pub fn even_notes(degrees: [Int]) -> List<Note> {
  degrees.map(degree => Note { degree, length: 300 })
}

pub fn timed_notes(degrees: [Int], lengths: [Int]) -> List<Note> {
  List.filled_by(degrees.size, i => Note { degree: degrees[i], length: lengths[i] })
}

pub fn degrees_of(notes: [Note]) -> List<Int> { notes.map(note => note.degree) }

pub fn steps_of(notes: [Note]) -> List<Int> {
  List.filled_by(notes.size - 1, i => notes[i + 1].degree - notes[i].degree)
}

const key_names: List<Text> = ["do", "re", "mi", "fa", "sol", "la", "ti", "DO"]

fn degree_of(name: Str) -> Int { key_names.find(name) else panic("{name} isn't a key") }

// The computer's key that plays a note, for `tab.press` and its like.
pub fn key_of(name: Str) -> Text { "{degree_of(name) + 1}" }

// A phrase is written as "do mi - sol DO". DO is the high do, and a dash is a beat's rest.
pub fn notes_of(phrase: Str, apart: Int = 300) -> List<Note> {
  var notes = List<Note>()
  for name in phrase.words() {
    if name == "-" {
      notes[notes.size - 1].length += apart
    } else {
      notes.push(Note { degree: degree_of(name), length: apart })
    }
  }

  notes
}

pub fn in_rhythm(phrase: Str, lengths: [Int]) -> List<Note> {
  timed_notes(degrees_of(notes_of(phrase)), lengths)
}

// Taps a phrase, and stops 300 milliseconds after the last tap.
pub fn sing(tab: BrowserTab, phrase: Str) { play_notes(tab, notes_of(phrase)) }

// Opens a new duet and plays the phrases, hearing out each reply.
pub fn after_phrases(phrases: [Str]) -> BrowserTab {
  tab = open_tab("/")
  for phrase in phrases { hear_out(tab, phrase) }
  tab
}

pub fn hear_out(tab: BrowserTab, phrase: Str) {
  sing(tab, phrase)
  wait_out_reply()
}

// His longest pause, his bow and his longest reply come to 15.6 s.
pub fn wait_out_reply() { wait(16s) }

// What the comment says after its headline.
pub fn detail(tab: BrowserTab) -> Text { tab.texts(css(".comment span")).join("") }

// How it ends if he found no repeat.
pub const advice = "Play a little shape twice in a row, and he’ll spot it."

// Each numbered key, as in "1st mi", from left to right.
pub fn numbered_keys(tab: BrowserTab) -> Text {
  names = tab.texts(css(".order + span"))
  numbers = tab.texts(css(".order"))
  List.filled_by(names.size, i => "{numbers[i]} {names[i]}").join(", ")
}

// Plays a phrase with no page, and stops him once he has played `heard` notes or finished.
pub fn play_round(edit duet: Duet, notes: [Note], heard: Int = 99) {
  var now = 0
  for note in notes {
    duet.press(:mouse, note.degree, now)
    duet.release(:mouse, now)
    now += note.length
  }

  for _ in 0..=heard { _ = duet.advance(duet.next_due(1200) else break, 1200) }
  duet.stop()
}

pub fn duet_of(phrases: [Str]) -> Duet {
  var duet = Duet()
  for phrase in phrases { play_round(edit duet, notes_of(phrase)) }
  duet
}

// Phrases open with his last three notes or one of a few shapes, so credits and ties are common.
pub fn random_duet(seed: u32) -> Duet {
  shapes = ["do re mi", "mi fa sol", "do mi sol fa", "re fa la", "la la fa re do", "ti"]
  var rng = random.new(seed), duet = Duet()
  for _ in 0..=rng.below(16) {
    var keys = degrees_of(notes_of(shapes[rng.below(shapes.size)]))
    if duet.rounds.last() is some(round) and rng.below(3) == 0 {
      reply = degrees_of(round.exchange.reply)
      keys = reply[reply.size - 3..].map(degree => (degree + 7) % 7)
    }

    for _ in 0..rng.below(4) { keys.push([0, 2, 3, 7][rng.below(4)]) }
    lengths = keys.map(_ => [100, 300, 900][rng.below(3)])
    play_round(edit duet, timed_notes(keys, lengths), heard: 1 + rng.below(40))
  }

  duet
}

// Taps each note's key, and waits for as long as the note lasts.
pub fn play_notes(tab: BrowserTab, notes: [Note]) {
  for note in notes {
    tab.press("{note.degree + 1}")
    wait(Duration.from_ms(note.length))
  }
}

pub data Silence {}

pub Silence is Sound {
  fn play_harp(self, _pitch: Int) {}
  fn play_clarinet(self, _pitch: Int, _length: Int) {}
  fn hush_clarinet(self) {}
  fn wake(self) {}
}

pub fn harp_pitches() -> List<Int> { Sound.play_harp.calls.map(call => call.args.pitch) }

pub fn clarinet_pitches() -> List<Int> { Sound.play_clarinet.calls.map(call => call.args.pitch) }

// The degree and length of each note that he plays in `steps` and the half minute after.
pub fn clarinet_after(steps: fn()) -> List<(Int, Int)> {
  blown = Sound.play_clarinet.calls.size
  steps()
  wait(30s)
  Sound.play_clarinet.calls[blown..].map(call => (degree_at(call.args.pitch), call.args.length))
}

// F major, from an octave below the keys.
const sunny_pitches = [53, 55, 57, 58, 60, 62, 64, 65, 67, 69, 70, 72, 74, 76, 77]

pub fn degree_at(pitch: Int) -> Int {
  (sunny_pitches.find(pitch) else panic("{pitch} isn't in the scale")) - 7
}
