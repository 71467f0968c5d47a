// The eight keys, for a mouse, fingers and the computer's keyboard.
import icons { Icon }
import ./duet { Holder }
import ./scale { Key, is_home, syllable, within_reach }
import ./session

const letters: List<Text> = ["A", "S", "D", "F", "G", "H", "J", "K"]

// A bare figure would read as the computer's key to type.
const ordinals: List<Text> = ["1st", "2nd", "3rd"]

// The key that would play the note that's being performed.
live shown_key = session.duet.sounding().map(cue => within_reach(cue.note.degree))

live question = session.duet.open_question()

// Keys go by where they are on the keyboard, so they lie in a row in any layout.
fn key_for(code: Str) -> Key? {
  for key in 0..8 {
    if code == "Key{letters[key]}" or code == "Digit{key + 1}" { return key }
  }

  none
}

pub fn key_down(event: KeyEvent) {
  // A Mac doesn't report a key that's let go while Command is down.
  if event.meta { session.release_all() }
  if event.meta or event.ctrl or event.alt { return }
  key = key_for(event.code) else return
  hold_key(event, key)
}

pub fn key_up(event: KeyEvent) { session.release(:keyboard(event.code), event.time_stamp) }

fn hold_key(event: KeyEvent, key: Key) {
  event.prevent_default()
  if not event.repeat { session.press(:keyboard(event.code), key, event.time_stamp) }
}

pub view Keyboard() {
  <div class="keyboard" role="group" aria-label="Keys">
    if @question is some(keys) {
      <p class="invitation">
        "Begin with {keys.map(syllable).join(", ")}"
        <small>" to take up his question"</small>
      </p>
    }
    for key in 0..8 { <PianoKey degree={key}/> }
  </div>
}

// A mouse's own events have no pointer's id. A pen sends them too, so it counts as the mouse.
fn holder_of(event: PointerEvent) -> Holder {
  if event.touch { :touch(event.id) } else { :mouse }
}

view PianoKey(degree: Key) {
  // When a press ended here, for as long as its click may follow.
  var lifted_at: F64? = none

  fn has_just_lifted(event: PointerEvent) -> Bool {
    @lifted_at is some(lifted) and event.time_stamp - lifted < 1000.0
  }

  fn press(event: PointerEvent) {
    @lifted_at = none
    if event.button == 0 { session.press(holder_of(event), degree, event.time_stamp) }
  }

  // A mouse's pointer goes down with its first button and up with its last, so only its own events
  // tell of the left button while another is down. Otherwise they repeat a pointer's press.
  fn press_if_unheard(event: PointerEvent) {
    is_held = session.duet.held.any(hold => hold.holder == :mouse)
    if not is_held and not has_just_lifted(event) { press(event) }
  }

  fn lift(event: PointerEvent) {
    let_go(event)
    if event.button == 0 { @lifted_at = event.time_stamp }
  }

  fn let_go(event: PointerEvent) { session.release(holder_of(event), event.time_stamp) }

  // A touch that has rolled would send its click to the next key.
  fn refuse_click(event: BasicEvent) {
    event.prevent_default()
    @lifted_at = none
  }

  // A screen reader or a voice command sends a click with no press before it. A pointer's own click
  // comes just after it lifts, if it comes at all.
  fn tap_if_unpressed(event: PointerEvent) {
    if not has_just_lifted(event) {
      session.press(:screen_reader, degree, event.time_stamp)
      session.release(:screen_reader, event.time_stamp)
    }

    @lifted_at = none
  }

  <button
    class="plain piano-key"
    class.home={is_home(degree)}
    class.down={session.duet.held.any(hold => hold.key == degree)}
    class.shown={@shown_key == Int(degree)}
    aria-label={if degree == 7 { "high do" } else { syllable(degree) }}
    on.pointerdown={press(event)}
    on.pointerup={lift(event)}
    on.pointerleave={let_go(event)}
    on.pointercancel={let_go(event)}
    on.mousedown={press_if_unheard(event)}
    on.mouseup={if event.button == 0 { lift(event) }}
    on.touchend={refuse_click(event)}
    on.keydown={if event.key is "Enter" | " " { hold_key(event, degree) }}
    on.keyup={if event.key == " " { event.prevent_default() }}
    on.click={tap_if_unpressed(event)}
    on.contextmenu={event.prevent_default()}
  >
    if @question?.find(degree) is some(place) {
      <b class="order">{ordinals[place]}</b>
    } else if is_home(degree) {
      <Icon name={icons.house}/>
    }
    <span>{syllable(degree)}</span>
    <kbd>{letters[degree]}</kbd>
  </button>
}
