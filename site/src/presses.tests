const left = PointerEvent {}
const right = PointerEvent { button: 2 }
const finger = PointerEvent { touch: true }

// What one key does with these events, leaving out those that do nothing.
fn deeds(events: [(Signal, PointerEvent)]) -> List<Deed> {
  var presses = Presses(), is_mouse_down = false, done = List<Deed>()
  for (signal, event) in events {
    deed = presses.hear(signal, event, is_mouse_down)
    if deed is :press | :release and not event.touch { is_mouse_down = deed == :press }
    if deed != :nothing { done.push(deed) }
  }

  done
}

test "a mouse's five events are one note" {
  signals: List<Signal> = [:pointer_down, :mouse_down, :pointer_up, :mouse_up, :click]
  expect deeds(signals.map(signal => (signal, left))) == [:press, :release, :release]
}

test "a touch or a pen is one note, even if a mouse's events repeat it afterward" {
  pointer = each(finger, PointerEvent { pen: true })
  expect deeds([
    (:pointer_down, pointer),
    (:pointer_up, pointer),
    (:mouse_down, left),
    (:mouse_up, left),
    (:click, pointer),
  ]) == [:press, :release, :release]
}

test "the left button plays while the right one is down, and the right one doesn't" {
  expect deeds([(:pointer_down, right), (:mouse_down, right), (:mouse_up, right)]) == []
  expect deeds([(:pointer_down, right), (:mouse_down, left), (:mouse_up, left)])
    == [:press, :release]
}

test "a click is a tap, unless it's the first within a second of a lift" {
  expect deeds([(:click, left), (:click, left)]) == [:tap, :tap]
  expect deeds([(:pointer_up, left), (:click, left), (:click, left)]) == [:release, :tap]
  expect deeds([(:pointer_up, left), (:click, PointerEvent { time_stamp: 999.0 })]) == [:release]
  expect deeds([(:pointer_up, left), (:click, PointerEvent { time_stamp: 1000.0 })])
    == [:release, :tap]
  expect deeds([(:pointer_lost, left), (:click, left)]) == [:release, :tap]
}
