import random
import test_tabs { BrowserTab, css, open_tab, wait }
import ./helpers {
  Silence, clarinet_pitches, degree_at, harp_pitches, key_of, sing, wait_out_reply,
}

with test_tabs, Sound = Silence {}

test "a phrase on the harp is answered on the clarinet, in its own rhythm" {
  tab = open_tab("/")
  sing(tab, "do re mi - mi fa sol")
  expect harp_pitches() == [65, 67, 69, 69, 70, 72]
  wait_out_reply()
  expect clarinet_pitches() == [67, 69, 70, 65, 67, 69, 64, 65, 67, 64, 65]
  lengths = Sound.play_clarinet.calls.map(call => call.args.length)
  expect lengths == [300, 300, 600, 300, 300, 600, 300, 300, 600, 300, 900]
}

// README.md shows this one in Sunny, so it's typed here just as it says.
test "a first duet has the same degrees and the same comment in any mood" {
  (mood, harp, clarinet) = each(
    ("Sunny", [65, 67, 69, 65, 67, 69, 72], [64, 65, 67, 62, 64, 65, 60, 62, 64, 67, 65]),
    ("Mysterious", [65, 66, 69, 65, 66, 69, 72], [63, 65, 66, 61, 63, 65, 60, 61, 63, 66, 65]),
  )

  tab = open_tab("/")
  tab.click(mood)
  for letter in "asdasdg".chars {
    tab.press("{letter}")
    wait(300ms)
  }

  wait_out_reply()
  expect harp_pitches() == harp and clarinet_pitches() == clarinet
  expect Sound.play_clarinet.calls.map(call => call.args.length) == List.filled(10, 300) + [900]
  expect tab.texts(css(".note.role-echo, .note.role-ending")).join(" ")
    == "ti do re la ti do sol la ti re do"
  expect tab.texts(css(".comment > *")) == [
    "You stopped on sol, so he brings it home.",
    "He echoes “do re mi” 1, 2 and 3 steps lower. He heard you play that shape twice.",
  ]
}

test "a key hushes him in the middle of a note, and he waits for as long as it's held" {
  tab = open_tab("/")
  sing(tab, "sol mi")
  wait(2s)
  expect clarinet_pitches() == [70, 67]
  hushes = Sound.hush_clarinet.calls.size
  tab.key_down(key_of("la"))
  expect Sound.hush_clarinet.calls.size == hushes + 1
  tab.key_repeat(key_of("la"))
  wait(30s)
  expect clarinet_pitches() == [70, 67] and harp_pitches() == [72, 69, 74]
  tab.key_up(key_of("la"))
  wait(30s)
  expect clarinet_pitches() == [70, 67, 70, 69, 67, 65]
}

test "a click, a tap, Enter, Space and a screen reader each play a key once" {
  tab = open_tab("/")
  tab.click("do")
  tab.tap("re")
  tab.press_in("mi", "enter")
  tab.press_in("fa", "space")
  tab.fire_event("high do", "click")
  expect harp_pitches() == [65, 67, 69, 70, 77]
  wait(3s)
  expect not clarinet_pitches().is_empty()
}

test "leaving the window lets go of a key" {
  tab = open_tab("/")
  tab.key_down(key_of("la"))
  tab.hide()
  tab.show()
  wait_out_reply()
  expect clarinet_pitches() == [72, 70, 69, 67, 65]
}

// Plays the keys in an uneven rhythm, often holding several at once, and then lets them all go.
fn play_loosely(tab: BrowserTab, keys: [Int], edit rng: random.Rng) {
  var down = Set<Int>()
  for key in keys {
    if not down.add(key) { tab.key_up("{key + 1}") }
    tab.key_down("{key + 1}")
    wait([0ms, 150ms, 400ms, 3s][rng.below(4)])
    if rng.below(2) == 0 {
      _ = down.swap_remove(key)
      tab.key_up("{key + 1}")
    }
  }

  for key in down { tab.key_up("{key + 1}") }
}

// This goes by the keys and the notes alone, and knows nothing of the code between them.
test "the brief's three rules hold in a duet of held keys, interruptions and encores" (seed: u32) {
  set_time_limit(120s)
  var rng = random.new(seed)
  tab = open_tab("/")
  for _ in 0..4 {
    keys = List.filled_by(2 + rng.below(6), _ => Int(rng.below(8)))
    (plucked, blown) = (harp_pitches().size, clarinet_pitches().size)
    play_loosely(tab, keys, edit rng)

    // He has been silent since the first key, and stays so through his pause and his bow.
    wait(1890ms)
    expect harp_pitches()[plucked..].map(degree_at) == keys and clarinet_pitches().size == blown
    wait(20ms)
    expect clarinet_pitches().size == blown + 1
    if rng.below(3) == 0 { continue }

    wait(30s)
    reply = clarinet_pitches()[blown..].map(degree_at)
    steps = List.filled_by(keys.size - 1, i => (keys[i], keys[i + 1]))
    expect steps.any(((from, to)) => from > reply[0] and to - from == reply[1] - reply[0])
    expect (reply[reply.size - 1] % 7 == 0) == (keys[keys.size - 1] % 7 != 0)
    expect harp_pitches().size == plucked + keys.size
    if rng.below(2) == 0 {
      tab.press_in("Encore", "enter")
      wait(Duration.from_ms(rng.below(8000)))
    }
  }
}
