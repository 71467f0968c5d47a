// Plays a call and then its reply, a note at a time. That's how a round goes, and each pair of a
// finale too. Times are in milliseconds.
import ./phrase { Note }

pub type Voice = player | maestro

// A note that's to be sounded now.
pub data Cue { voice: Voice, note: Note }

// `played` counts the notes that have begun, from the first of the call. The next comes at `due`.
pub data Playhead { played: Size, due: Int }

// Begins the next note, unless there are no more.
pub fn Playhead.play(edit self, call: [Note], reply: [Note], now: Int) -> Cue? {
  cue = try cue_at(call, reply, @played)
  @played += 1
  @due = now + cue.note.length
  cue
}

// The note that began last.
pub fn Playhead.sounding(self, call: [Note], reply: [Note]) -> Cue? {
  cue_at(call, reply, @played - 1)
}

fn cue_at(call: [Note], reply: [Note], position: Int) -> Cue? {
  if position < call.size { return Cue { voice: :player, note: try call.get(position) } }
  Cue { voice: :maestro, note: try reply.get(position - call.size) }
}
