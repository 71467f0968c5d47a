// Says in plain words what's happening, and what to try next.
import ./duet { Duet }
import ./exchange { Credit, Echo, Exchange }
import ./finale { Pair }
import ./memory { Round }
import ./phrase { Note, last_degree }
import ./scale { Key, is_home, syllable }

pub data Comment { headline: Text, detail: Text }

pub fn comment_on(duet: Duet) -> Comment {
  if duet.turn is :listening(recording) | :bowing(recording, _) {
    return while_playing(recording.latest)
  }

  if duet.turn is :concluding(finale) { return during_finale(finale.pair()) }
  if duet.turn is :curtain_call(_) { return program_note(duet.rounds) }
  round = duet.rounds.get(duet.current) else return Comment {
    headline: "Play a few notes, then pause.",
    detail: "The Maestro borrows a shape from your tune and answers with it lower down, as in this example.",
  }

  Comment { headline: outcome(round), detail: borrowing(round.exchange) }
}

fn while_playing(latest: Key) -> Comment {
  if is_home(latest) {
    Comment { headline: "You’re home.", detail: "Stop here and he’ll ask you a new question." }
  } else {
    Comment {
      headline: "You’re on {syllable(latest)}, away from home.",
      detail: "Stop here and he’ll finish it, or end on do to bring it home yourself.",
    }
  }
}

fn during_finale(pair: Pair) -> Comment {
  drop = pair.drop.with_noun("step", "steps")
  Comment {
    headline: "The finale.",
    detail: "The harp recalls “{spell(pair.call)}”, and he brings it home, {drop} lower.",
  }
}

fn program_note(rounds: [Round]) -> Comment {
  exchanges = rounds.size.with_noun("exchange", "exchanges")
  questions = tally(rounds.count(round => round.exchange.credit is some(:question)), "question")
  themes = tally(rounds.count(round => round.exchange.credit is some(:theme(_, _))), "theme")
  Comment {
    headline: "Tonight’s program: a duet, by you.",
    detail: "It had {exchanges}, {questions} taken up and {themes} brought back. Play on!",
  }
}

fn tally(count: Int, noun: Str) -> Text {
  if count == 0 { "no {noun}" } else { count.with_noun(noun, "{noun}s") }
}

fn outcome(round: Round) -> Text {
  exchange = round.exchange
  if round.cut_at is not none {
    "He gave way before he could finish."
  } else if exchange.was_settled() {
    "You came home, so he leaves a question on {syllable(last_degree(exchange.reply))}."
  } else {
    "You stopped on {syllable(last_degree(exchange.call))}, so he brings it home."
  }
}

fn borrowing(exchange: Exchange) -> Text {
  motif = exchange.motif
  shape = spell(exchange.shape())
  echoes = "He echoes “{shape}” {spell_drops(exchange.echoes)} lower."
  account = match motif.times_played() {
    1 if exchange.credit is not none => echoes
    1 if motif.size == 1 => "{echoes} Give him a few more notes to work with."
    1 => "{echoes} Play a little shape twice in a row, and he’ll spot it."
    2 => "{echoes} He heard you play that shape twice."
    times => "{echoes} He heard you play that shape {times} times."
  }

  if exchange.credit is some(credit) { "{account} {praise(credit)}" } else { account }
}

pub fn praise(credit: Credit) -> Text {
  match credit {
    :question => "You took up his question."
    :theme(first, _) => "You brought back the theme from exchange {first + 1}."
  }
}

// As in "1 step" or "1, 2 and 3 steps".
fn spell_drops(echoes: [Echo]) -> Text {
  last = echoes[echoes.size - 1].drop.with_noun("step", "steps")
  earlier = echoes[..echoes.size - 1].map(echo => "{echo.drop}")
  if earlier.is_empty() { last } else { "{earlier.join(", ")} and {last}" }
}

fn spell(notes: [Note]) -> Text { notes.map(note => syllable(note.degree)).join(" ") }
