// Pitches are counted in degrees of the scale. Degree 0 is the home note, 7 is home an octave
// higher, and -7 is home an octave lower.
import json { Json }

pub const octave = 7

// The Maestro can reach an octave below the keys, so a motif always has room to move down.
pub const lowest_degree = -7
pub const highest_degree = 7

// The home note is the F above middle C, so that even his lowest note carries on a small speaker.
const home_pitch = 65

const syllables: List<Text> = ["do", "re", "mi", "fa", "sol", "la", "ti"]

// One of the player's eight keys, which run from home to home.
pub type Key = Int where 0 <= it <= 7

pub table Mood | label: Str   | semitones: [Int] {
  sunny        | "Sunny"      | [0, 2, 4, 5, 7, 9, 11]
  wistful      | "Wistful"    | [0, 2, 3, 5, 7, 8, 10]
  mysterious   | "Mysterious" | [0, 1, 4, 5, 7, 8, 10]
}

pub Mood is Json

pub fn is_home(degree: Int) -> Bool {
  claim if -7 <= degree <= 7 { result == (degree == -7 or degree == 0 or degree == 7) }

  degree.floor_mod(octave) == 0
}

pub fn syllable(degree: Int) -> Text { syllables[degree.floor_mod(octave)] }

// The key that lights for a degree, which is an octave higher if the degree is below the keys.
pub fn within_reach(degree: Int) -> Int {
  if degree < 0 { degree + octave } else { degree }
}

// Returns the degree's MIDI note number, which counts semitones.
pub fn Mood.pitch(self, degree: Int) -> Int {
  home_pitch + 12 * degree.floor_div(octave) + @semitones[degree.floor_mod(octave)]
}
