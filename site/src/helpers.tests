import ./phrase { Note }

// Makes notes that all last 300 milliseconds.
pub fn even_notes(degrees: [Int]) -> List<Note> {
  degrees.map(degree => Note { degree, length: 300 })
}

pub fn timed_notes(degrees: [Int], lengths: [Int]) -> List<Note> {
  List.filled_by(degrees.size, i => Note { degree: degrees[i], length: lengths[i] })
}

pub fn degrees_of(notes: [Note]) -> List<Int> { notes.map(note => note.degree) }
