// How the two figures stand, and what the Maestro says.
import ./duet { Duet, Holder, is_in_mid_reply }
import ./exchange { Exchange }
import ./playback { Voice }
import ./scale { Key, is_home }

pub type Pose = bowing | listening | playing

// The exchanges at which a bow becomes too low for what's on the figure's head.
pub const cap_falls_at = 5
pub const wig_falls_at = 8

// What he says while he waits, after each number of exchanges.
const invitations: List<Text> = [
  "After you.",
  "No, no. After you.",
  "Please, I insist.",
  "I wouldn’t dream of going first.",
  "You are too kind. Do go on.",
  "Your cap, dear colleague. No matter!",
  "I can go lower, you know.",
  "What a handsome floor this is.",
  "We shall not speak of the wig.",
  "After you. My back insists.",
  "I may need help getting up.",
  "After you… Maestro.",
]

// The angle of a bow, in millionths of a degree. It closes in on 130 degrees, where a nose would
// meet the floor, so there's always a little further to go.
pub fn bow_depth(duet: Duet) -> Int {
  claim 0 < result <= 130_000_000

  // He bows for the exchange that he's about to begin, or his first bow would be too slight to see.
  exchanges = duet.rounds.size + if duet.turn is :bowing(_, _) { 1 } else { 0 }
  130_000_000 - 500_000_000 / (exchanges + 4)
}

// duet.stet claims that each answer adds one round, and that nothing else changes their number.
pub proof fn each_bow_is_lower(before: Duet, after: Duet) {
  require before.turn is not :bowing(_, _)

  claim if before.rounds.size < after.rounds.size <= 10_000 { bow_depth(after) > bow_depth(before) }
  claim if before.rounds.size <= after.rounds.size { bow_depth(after) >= bow_depth(before) }

  // Nobody could see a millionth of a degree, so the early bows each gain a whole one.
  claim if before.rounds.size < after.rounds.size <= 18 {
    bow_depth(after) >= bow_depth(before) + 1_000_000
  }
}

// His bow before a reply is just as low as the one after it, however many have come to nothing.
pub proof fn only_an_exchange_deepens_a_bow(before: Duet, after: Duet) {
  require before.turn is :bowing(_, _)

  claim if after.rounds.size == before.rounds.size and after.turn is :bowing(_, _) {
    bow_depth(after) == bow_depth(before)
  }

  claim if after.rounds.size == before.rounds.size + 1 and after.turn is not :bowing(_, _) {
    bow_depth(after) == bow_depth(before)
  }
}

pub fn pose_of(voice: Voice, duet: Duet) -> Pose {
  soloist = if duet.turn is :listening(_) { some(Voice.player) } else { duet.sounding()?.voice }
  if soloist is none { :bowing } else if soloist == voice { :playing } else { :listening }
}

pub fn remark(duet: Duet) -> Text {
  match duet.turn {
    :waiting => invitations[min(duet.rounds.size, invitations.size - 1)]
    :listening(_) if duet.was_interrupted => "Oh, pardon me! After you."
    :listening(_) => "I am all ears."
    :bowing(recording, _) => announcement(is_home(recording.latest))
    :performing(performance) if performance.occasion != :reply => "Once more, with feeling."
    :performing(_) => while_replying(duet.rounds[duet.current].exchange)
    :concluding(_) => "And now, our finest moments."
    :curtain_call(_) => "Bravo! They adore you!"
  }
}

fn while_replying(exchange: Exchange) -> Text {
  match exchange.credit {
    some(:question) => "My very question! How lovely!"
    some(:theme(_, _)) => "An old friend! What a delight!"
    none => announcement(exchange.was_settled())
  }
}

fn announcement(is_settled: Bool) -> Text {
  if is_settled { "Home! But may I ask…" } else { "Allow me to see it home." }
}

// He begs your pardon just when you come in on a reply that he has begun and hasn't finished.
pub proof fn begs_pardon_if_interrupted(duet: Duet, holder: Holder, key: Key, now: Int) {
  require duet.turn is not :listening(_)

  claim (remark(after_press(duet, holder, key, now)) == "Oh, pardon me! After you.")
    == is_in_mid_reply(duet)
}

fn after_press(duet: Duet, holder: Holder, key: Key, now: Int) -> Duet {
  var after = duet
  after.press(holder, key, now)
  after
}
