// The exchanges so far, newest first, each of which can be heard again.
import icons { Icon }
import widgets/dialog
import ./commentary { praise }
import ./engraving { engrave }
import ./memory { Round }
import ./session

pub view History() {
  live rounds = session.duet.rounds

  <section class="history" aria-labelledby="history-title">
    <header>
      <h2 id="history-title">"Your duet so far"</h2>
      <button class="ghost small" on.click={ask_to_start_over()}>
        <Icon name={icons.rotate_ccw}/>"Start over"
      </button>
    </header>
    <ul>
      for i, round in reverse @rounds key i { <Entry index={i} round={round}/> }
    </ul>
  </section>
}

view Entry(index: Size, round: Round) {
  fn replay() {
    session.play_again(index, :replay)
    Window.scroll_into_view("stage")
  }

  <li>
    <button class="plain" aria-disabled={session.is_players_turn} on.click={replay()}>
      <svg viewBox="0 -9 100 18" aria-hidden="true">
        for i, mark in engrave(round.exchange).marks key i {
          <rect
            class="role-{mark.role.name}"
            x={mark.left}
            y={-1 - mark.degree}
            width={mark.width * 0.9}
            height="2"
            rx="1"
          />
        }
      </svg>
      <span>"{index + 1}. {summary(round)}" <Icon name={icons.play}/></span>
      if round.exchange.credit is some(credit) { <small>{praise(credit)}</small> }
    </button>
  </li>
}

fn summary(round: Round) -> Text {
  if round.exchange.was_settled() {
    "You bring it home"
  } else if round.cut_at is none {
    "He brings it home"
  } else {
    "He gives way"
  }
}

action ask_to_start_over() {
  skip if running

  session.release_all()
  is_sure = await dialog.confirm(
    "Start a new duet?",
    detail: "This one will be forgotten.",
    accept: "New duet",
    is_destructive: true,
  )
  if is_sure { session.start_over() }
}
