// Phrases that the page plays for someone who doesn't know where to begin.
import ./phrase { Note, Phrase }

const beat = 260

pub const ideas: List<Phrase> = [
  tune("345-456-"),
  tune("12311231"),
  tune("1155665-"),
  tune("53-64-75-8-"),
  tune("8-767-65"),
  tune("135-246-5-"),
]

// A digit is a key, counted from 1, and a dash holds it for another beat.
fn tune(written: Str) -> Phrase {
  var notes = List<Note>()
  for symbol in written.bytes {
    if symbol == '-' {
      notes[notes.size - 1].length += beat
    } else {
      notes.push(Note { degree: symbol - '1', length: beat })
    }
  }

  notes
}
