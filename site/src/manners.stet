// How the two figures stand, and what the Maestro says.
import ./duet { Duet, Finger, Voice }
import ./scale { Key }

pub type Pose = bowing | listening | playing

// The exchanges at which a bow becomes too low for what's on the figure's head.
pub const cap_falls_at = 5
pub const wig_falls_at = 8

// What he says while he waits, after each number of exchanges.
const invitations: List<Text> = [
  "After you.",
  "No, no. After you.",
  "Please, I insist.",
  "I wouldn’t dream of going first.",
  "You are too kind. Do go on.",
  "Your cap, dear colleague. No matter!",
  "I can go lower, you know.",
  "What a handsome floor this is.",
  "We shall not speak of the wig.",
  "After you. My back insists.",
  "I may need help getting up.",
  "After you… Maestro.",
]

// The angle of a bow, in millionths of a degree. It closes in on 130 degrees, where a nose would
// meet the floor, so there's always a little further to go.
pub fn bow_depth(duet: Duet) -> Int {
  claim 0 < result <= 130_000_000

  130_000_000 - 500_000_000 / (duet.rounds.size + 4)
}

// duet.stet claims that each answer adds one round, and that nothing else changes their number.
pub proof fn each_bow_is_lower(before: Duet, after: Duet) {
  claim if before.rounds.size < after.rounds.size <= 10_000 { bow_depth(after) > bow_depth(before) }
  claim if before.rounds.size <= after.rounds.size { bow_depth(after) >= bow_depth(before) }

  // Nobody could see a millionth of a degree, so the early bows each gain a whole one.
  claim if before.rounds.size < after.rounds.size <= 18 {
    bow_depth(after) >= bow_depth(before) + 1_000_000
  }
}

pub fn pose_of(voice: Voice, duet: Duet) -> Pose {
  soloist = if duet.turn is :listening(_) { some(Voice.player) } else { duet.sounding()?.voice }
  if soloist is none { :bowing } else if soloist == voice { :playing } else { :listening }
}

pub fn remark(duet: Duet) -> Text {
  match duet.turn {
    :waiting => invitations[min(duet.rounds.size, invitations.size - 1)]
    :listening(_) if duet.was_interrupted => "Oh, pardon me! After you."
    :listening(_) => "I am all ears."
    :performing(performance) if performance.occasion != :reply => "Once more, with feeling."
    :performing(_) if duet.rounds[duet.current].exchange.was_settled() => "Home! But may I ask…"
    :performing(_) => "Allow me to see it home."
  }
}

// He begs your pardon just when your phrase begins while he has notes of a reply still to play.
pub proof fn begs_pardon_if_interrupted(duet: Duet, finger: Finger, key: Key, now: Int) {
  require duet.turn is not :listening(_)

  spec is_interrupted = duet.turn is :performing(performance)
    and performance.occasion == :reply
    and performance.played < duet.rounds[duet.current].exchange.notes().size
  claim (remark(after_press(duet, finger, key, now)) == "Oh, pardon me! After you.")
    == is_interrupted
}

spec fn after_press(duet: Duet, finger: Finger, key: Key, now: Int) -> Duet {
  var after = duet
  after.press(finger, key, now)
  after
}
