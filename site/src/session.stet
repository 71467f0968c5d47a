// The page's state, and the clock that moves the duet along.
import ./duet { Duet, Finger }
import ./scale { Key }

const pause = 1200

pub var duet = Duet()

live next_due = @duet.next_due(pause)

fn now() -> Int { Clock.monotonic_micros() / 1000 }

pub fn press(finger: Finger, key: Key) { @duet.press(finger, key, now()) }

pub fn release(finger: Finger) { @duet.release(finger, now()) }

pub fn release_all() {
  for touch in copy @duet.held { release(touch.finger) }
}

task keep_time {
  restart on @next_due

  while @next_due is some(due) {
    await sleep(Duration.from_ms(max(due - now(), 1)))
    _ = @duet.advance(now(), pause)
  }
}

// A key that's let go in another window is never reported, and he would wait for it forever.
task release_on_leaving {
  loop {
    await Window.wait_for(["blur"])
    release_all()
  }
}
