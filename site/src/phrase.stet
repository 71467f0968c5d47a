// Notes, and the recording that turns key presses into a phrase. Times are in milliseconds.
import json { Json }
import ./scale { Key }

// Keys that are struck together become a quick ripple, and a very long note is cut short.
pub const shortest_note = 80
pub const longest_note = 2000

// If the player goes on for longer, the Maestro answers the last notes that he heard.
pub const remembered_notes = 24

// A lone tap has no tempo to go by, so it's given this length.
const lone_note = 400

pub type Length = Int where shortest_note <= it <= longest_note

// A note's length runs until the next note starts, so the lengths of a phrase are its rhythm.
pub data Note { degree: Int, length: Length }
Note is Json

pub type Phrase = List<Note> where it.size >= 1 and it.all(note => 0 <= note.degree <= 7)

pub fn last_degree(notes: [Note]) -> Int {
  require notes.size >= 1
  claim notes.last()?.degree == result

  notes[notes.size - 1].degree
}

pub fn playable_length(time: Int) -> Length { time.clamp(shortest_note, longest_note) }

pub data Press { key: Key, at: Int }

// Whether the notes are the last 24 presses, or all of them if there are fewer. Each note is the
// key that was pressed, and lasts until the next press, within the limits of a note's length.
pub spec fn is_as_played(notes: [Note], presses: [Press]) -> Bool {
  skipped = presses.size - notes.size
  notes.size == min(presses.size, 24)
    and every i in 0..notes.size { notes[i].degree == presses[skipped + i].key }
    and every i in 0..notes.size - 1 { notes[i].length == time_to_next(presses, skipped + i) }
}

spec fn time_to_next(presses: [Press], i: Int) -> Int {
  require 0 <= i < presses.size - 1

  min(max(presses[i + 1].at - presses[i].at, 80), 2000)
}

// A phrase that's still being played. The length of its latest note isn't known yet.
pub type Recording {
  earlier: List<Note>,
  pub readonly latest: Key,
  struck_at: Int,
  // Every press since the phrase began, including those that he has forgotten.
  pub readonly presses: ProofOnly<List<Press>>,
}
  claim @earlier.size == min(@presses.size, remembered_notes) - 1
  claim every note in @earlier { 0 <= note.degree <= 7 }
  claim @presses[@presses.size - 1] == Press { key: @latest, at: @struck_at }
  claim every i in 0..@earlier.size {
    press = @presses.size - 1 - @earlier.size + i
    @earlier[i].degree == @presses[press].key
      and @earlier[i].length == time_to_next(@presses, press)
  }

pub fn Recording.new(key: Key, now: Int) -> Recording {
  claim result.presses == [Press { key, at: now }]

  Recording {
    earlier: [],
    latest: key,
    struck_at: now,
    presses: proof_only([Press { key, at: now }]),
  }
}

pub fn Recording.add(edit self, key: Key, now: Int) {
  claim @latest == key
  claim @presses == old @presses + [Press { key, at: now }]

  @earlier.push(Note { degree: @latest, length: playable_length(now - @struck_at) })
  if @earlier.size == remembered_notes { _ = @earlier.remove(0) }
  @latest = key
  @struck_at = now
  @presses = proof_only(@presses + [Press { key, at: now }])
}

// People tap a last note and let it ring, so it counts as at least as long as any other.
pub fn Recording.phrase(self, released_at: Int) -> Phrase {
  claim last_degree(result) == @latest
  claim is_as_played(result, @presses)
  claim every note in result { note.length <= result[result.size - 1].length }

  ring: Int = @earlier.map(note => note.length).max() else lone_note
  @earlier
    + [Note { degree: @latest, length: playable_length(max(ring, released_at - @struck_at)) }]
}
