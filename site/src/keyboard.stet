// The eight keys, for a mouse, fingers and the computer's keyboard.
import icons { Icon }
import ./duet { Holder }
import ./presses { Presses, Signal }
import ./scale { Key, is_home, syllable, within_reach }
import ./session

const letters: List<Text> = ["A", "S", "D", "F", "G", "H", "J", "K"]

// A bare figure would read as the computer's key to type.
const ordinals: List<Text> = ["1st", "2nd", "3rd"]

// The key that would play the note that's being performed.
live shown_key = session.duet.sounding().map(cue => within_reach(cue.note.degree))

live question = session.duet.open_question()

// Keys go by where they are on the keyboard, so they lie in a row in any layout.
fn key_for(code: Str) -> Key? {
  for key in 0..8 {
    if code == "Key{letters[key]}" or code == "Digit{key + 1}" { return key }
  }

  none
}

pub fn key_down(event: KeyEvent) {
  // A Mac doesn't report a key that's let go while Command is down.
  if event.meta { session.release_all() }
  if event.meta or event.ctrl or event.alt { return }
  key = key_for(event.code) else return
  hold_key(event, key)
}

pub fn key_up(event: KeyEvent) { session.release(:keyboard(event.code), event.time_stamp) }

fn hold_key(event: KeyEvent, key: Key) {
  event.prevent_default()
  if not event.repeat { session.press(:keyboard(event.code), key, event.time_stamp) }
}

pub view Keyboard() {
  <div class="keyboard" role="group" aria-label="Keys">
    if @question is some(keys) {
      <p class="invitation">
        "Begin with {keys.map(syllable).join(", ")}"
        <small>" to take up his question"</small>
      </p>
    }
    for key in 0..8 { <PianoKey degree={key}/> }
  </div>
}

// presses.stet says what a touch, a mouse and a screen reader each do here.
view PianoKey(degree: Key) {
  var presses = Presses()

  fn hear(signal: Signal, event: PointerEvent) {
    // A mouse's own events have no pointer's id. A pen sends them too, so it counts as the mouse.
    holder: Holder = if event.touch { :touch(event.id) } else { :mouse }
    is_mouse_down = session.duet.held.any(hold => hold.holder == :mouse)
    match @presses.hear(signal, event, is_mouse_down) {
      :press => session.press(holder, degree, event.time_stamp)
      :release => session.release(holder, event.time_stamp)
      :tap => {
        session.press(:screen_reader, degree, event.time_stamp)
        session.release(:screen_reader, event.time_stamp)
      }
      :nothing => {}
    }
  }

  fn refuse_click_of_touch(event: BasicEvent) {
    event.prevent_default()
    @presses.expect_no_repeats()
  }

  <button
    class="plain piano-key"
    class.home={is_home(degree)}
    class.down={session.duet.held.any(hold => hold.key == degree)}
    class.shown={@shown_key == Int(degree)}
    aria-label={if degree == 7 { "high do" } else { syllable(degree) }}
    on.pointerdown={hear(:pointer_down, event)}
    on.pointerup={hear(:pointer_up, event)}
    on.pointerleave={hear(:pointer_lost, event)}
    on.pointercancel={hear(:pointer_lost, event)}
    on.mousedown={hear(:mouse_down, event)}
    on.mouseup={hear(:mouse_up, event)}
    on.click={hear(:click, event)}
    on.touchend={refuse_click_of_touch(event)}
    on.keydown={if event.key is "Enter" | " " { hold_key(event, degree) }}
    on.keyup={if event.key == " " { event.prevent_default() }}
    on.contextmenu={event.prevent_default()}
  >
    if @question?.find(degree) is some(place) {
      <b class="order">{ordinals[place]}</b>
    } else if is_home(degree) {
      <Icon name={icons.house}/>
    }
    <span>{syllable(degree)}</span>
    <kbd>{letters[degree]}</kbd>
  </button>
}
