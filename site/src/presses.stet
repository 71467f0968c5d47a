// What a touch, a mouse and a screen reader each do to a key. A browser tells of one press in
// several events, and one press has to be one note. So the first event plays, and the rest are
// repeats.

// Once a pointer has lifted, its repeats come within this many milliseconds, or not at all.
const longest_wait_for_repeats = 1000.0

// The events that a key hears. A pointer is lost if it leaves the key or is canceled.
pub type Signal = pointer_down | pointer_up | pointer_lost | mouse_down | mouse_up | click

// A tap is a press that's released at once.
pub type Deed = press | release | tap | nothing

// A touch holds the key that it lands on. The key refuses its click, which would go to the next key
// if the touch had rolled.
table touch_does(signal: Signal) -> Deed {
  :pointer_down                => :press
  :pointer_up or :pointer_lost => :release
  else                         => :nothing
}

// A mouse holds a key with its left button, and so does a pen with its tip. A pointer goes down
// with its first button and up with its last, so while another is down, only mouse_down and
// mouse_up tell of the left one.
table mouse_does(signal: Signal, is_left: Bool, is_repeat: Bool) -> Deed {
  :pointer_down                | true | _     => :press
  :mouse_down                  | true | false => :press
  :mouse_up                    | true | _     => :release
  :pointer_up or :pointer_lost | _    | _     => :release
  _                            | _    | _     => :nothing
}

// A screen reader sends only a click. Any other click repeats a press that has just lifted.
fn screen_reader_does(is_repeat: Bool) -> Deed {
  if is_repeat { :nothing } else { :tap }
}

// What one key remembers of its presses, which is when the last lifted, until its repeats are over.
pub type Presses { lifted_at: F64? = none }

pub fn Presses.new() -> Presses { Presses {} }

// Says what an event does to the key. `is_mouse_down` is whether the mouse already holds a key.
pub fn Presses.hear(edit self, signal: Signal, event: PointerEvent, is_mouse_down: Bool) -> Deed {
  is_left = event.button == 0
  has_just_lifted = @lifted_at is some(at) and event.time_stamp - at < longest_wait_for_repeats
  if signal is :pointer_up | :mouse_up and is_left { @lifted_at = event.time_stamp }
  if signal is :pointer_down | :click { @expect_no_repeats() }

  if signal == :click {
    screen_reader_does(has_just_lifted)
  } else if event.touch {
    touch_does(signal)
  } else {
    mouse_does(signal, is_left, is_mouse_down or has_just_lifted)
  }
}

pub fn Presses.expect_no_repeats(edit self) { @lifted_at = none }
