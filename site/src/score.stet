// The sheet of paper that shows a phrase, its reply, and the brackets over both.
import ./commentary { comment_on }
import ./engraving {
  Bracket, Mark, Sheet, Underline, bar_line, engrave, engrave_call, engrave_pair,
}
import ./exchange { answer }
import ./ideas { ideas }
import ./preferences
import ./scale { syllable }
import ./session

const example = answer(ideas[0], 0, :up_to_sol)

pub view Score() {
  live comment = comment_on(session.duet)

  <section class="score" class.finale={session.duet.turn is :concluding(_)} aria-label="Score">
    if session.duet.turn is :listening(recording) {
      <Staff sheet={engrave_call(recording.phrase(session.duet.released_at))}/>
      <PauseMeter/>
    } else if session.duet.turn is :bowing(recording, _) {
      call = recording.phrase(session.duet.released_at)
      // A credit is only earned with his first note.
      sheet = Sheet { ..engrave(session.duet.answer_to(call)), underline: none }
      <Staff sheet={sheet} heard={call.size}/>
    } else if session.duet.turn is :concluding(finale) {
      <Staff
        sheet={engrave_pair(finale.pair())}
        heard={finale.playhead.played}
        key={finale.current}
      />
    } else if session.duet.turn is :curtain_call(last) {
      <Staff sheet={engrave_pair(last)}/>
    } else if session.duet.rounds.get(session.duet.current) is some(round) {
      <Staff
        sheet={engrave(round.exchange)}
        heard={session.duet.notes_heard()}
        key={session.duet.current}
      />
    } else {
      <div class="example"><Staff sheet={engrave(example)}/></div>
    }
    <p class="comment" role="status">
      <strong>{@comment.headline}</strong>
      <span>{@comment.detail}</span>
    </p>
  </section>
}

// The notes after the first `heard` are hollow.
view Staff(sheet: Sheet, heard: Int = Int.max_value()) {
  <div class="staff">
    for degree in [7, 0, -7] {
      <div class="home-line" style.--degree={degree} aria-hidden="true"><span>"home"</span></div>
    }
    <div class="bar-line" style.left="{bar_line}%" aria-hidden="true">
      <span>"You"</span>
      <span>"Maestro"</span>
    </div>
    for i, mark in sheet.marks key i {
      is_sounding = i == heard - 1 and session.duet.sounding() is not none
      is_credited = i < (sheet.underline?.size else 0)
      <NoteHead
        mark={mark}
        is_heard={i < heard}
        is_sounding={is_sounding}
        is_credited={is_credited}
      />
    }
    for i, bracket in sheet.brackets key i {
      <Brace bracket={bracket} call_top={sheet.call_top()}/>
    }
    if sheet.underline is some(underline) { <CreditMark underline={underline}/> }
  </div>
}

view NoteHead(mark: Mark, is_heard: Bool, is_sounding: Bool, is_credited: Bool) {
  <div
    class="note role-{mark.role.name}"
    class.unheard={not is_heard}
    class.sounding={is_sounding}
    class.credited={is_credited}
    style.left="{mark.left}%"
    style.width="{mark.width}%"
    style.--degree={mark.degree}
  >
    <span>{syllable(mark.degree)}</span>
  </div>
}

view Brace(bracket: Bracket, call_top: Int) {
  <div
    class="bracket role-{bracket.role.name}"
    style.left="{bracket.left}%"
    style.width="{bracket.width}%"
    style.--degree={bracket.top}
    style.--call-top={call_top}
    style.--widths-to-bar-line={(bar_line - bracket.left) / bracket.width}
  >
    <span class="long">{bracket.label}</span>
    <span class="short">{bracket.short_label}</span>
  </div>
}

view CreditMark(underline: Underline) {
  <div
    class="credit"
    style.left="{underline.left}%"
    style.width="{underline.width}%"
    style.--widths-to-bar-line={(bar_line - underline.left) / underline.width}
  >
    <span>{underline.label}</span>
  </div>
}

view PauseMeter() {
  <div class="pause" style.left="{bar_line}%">
    "Pause, and he’ll answer."
    <div class="meter">
      if session.duet.held.is_empty() {
        <div
          key={session.duet.released_at}
          style.animation-duration="{preferences.patience.pause}ms"
        ></div>
      }
    </div>
  </div>
}
