// The player's choices, which the browser remembers.
import json { Json }
import storage
import ./scale { Mood }

// `pause` is how many milliseconds of silence end a phrase.
pub table Patience | label: Str | pause: Int {
  eager            | "Eager"    | 700
  polite           | "Polite"   | 1200
  saintly          | "Saintly"  | 2400
}

Patience is Json

data Preferences { mood: Mood = :sunny, patience: Patience = :polite }
Preferences is Json

live saved = storage.slot("preferences", Preferences {})

pub live mood = @saved.value.mood
pub live patience = @saved.value.patience

pub fn choose_mood(choice: Mood) { @saved.change(it => it.mood = choice) }

pub fn choose_patience(choice: Patience) { @saved.change(it => it.patience = choice) }
