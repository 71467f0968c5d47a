import test_tabs { BrowserTab, wait }
import ./phrase { Note }
import ./sound { Sound }

// Makes notes that all last 300 milliseconds.
pub fn even_notes(degrees: [Int]) -> List<Note> {
  degrees.map(degree => Note { degree, length: 300 })
}

pub fn timed_notes(degrees: [Int], lengths: [Int]) -> List<Note> {
  List.filled_by(degrees.size, i => Note { degree: degrees[i], length: lengths[i] })
}

pub fn degrees_of(notes: [Note]) -> List<Int> { notes.map(note => note.degree) }

// Taps each letter's key, 300 milliseconds apart. A space is a rest.
pub fn play_letters(tab: BrowserTab, letters: Str) {
  for letter in letters.chars {
    if letter != ' ' { tab.press("{letter}") }
    wait(300ms)
  }
}

// Taps each note's key, and waits for as long as the note lasts.
pub fn play_notes(tab: BrowserTab, notes: [Note]) {
  for note in notes {
    tab.press("{note.degree + 1}")
    wait(Duration.from_ms(note.length))
  }
}

pub data Silence {}

pub Silence is Sound {
  fn play_harp(self, _pitch: Int) {}
  fn play_clarinet(self, _pitch: Int, _length: Int) {}
  fn hush_clarinet(self) {}
  fn wake(self) {}
}

pub fn harp_pitches() -> List<Int> { Sound.play_harp.calls.map(call => call.args.pitch) }

pub fn clarinet_pitches() -> List<Int> { Sound.play_clarinet.calls.map(call => call.args.pitch) }
