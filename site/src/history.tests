import random
import test_tabs { BrowserTab, css, open_tab, wait }
import ./helpers {
  Silence, advice, after_phrases, clarinet_pitches, harp_pitches, hear_out, key_of, numbered_keys,
  sing, wait_out_reply,
}
import ./sound { Sound }

with test_tabs, Sound = Silence {}

// The reply to "sol mi" is cut after two notes by "la", which is answered in full.
fn after_two_exchanges() -> BrowserTab {
  tab = open_tab("/")
  sing(tab, "sol mi")
  wait(2s)
  hear_out(tab, "la")
  tab
}

test "each exchange is listed with who brought it home, and a sketch of its notes" {
  tab = after_two_exchanges()
  hear_out(tab, "DO")
  expect tab.texts(css(".history li"))
    == ["3. You bring it home", "2. He brings it home", "1. He gives way"]
  tops = [1, 2, 3, 4, 5, 6].map(
    n => tab.attribute(css(".history li:nth-child(2) rect:nth-child({n})"), "y") else ""
  )

  // The second exchange is "la", answered by "fa mi re ti do".
  expect tops == ["-6", "-4", "-3", "-2", "0", "-1"]
}

test "an exchange is replayed whole, and then shows where he gave way" {
  tab = after_two_exchanges()
  tab.click("1. He gives way")
  wait(10s)
  expect harp_pitches()[3..] == [72, 69]
  expect clarinet_pitches()[7..] == [70, 67, 69, 65, 67, 64, 67, 65]
  expect tab.is_visible("He gave way before he could finish.")
  expect tab.count(css(".unheard")) == 6 and tab.count(css(".history li")) == 2
}

test "after a replay the score stays on it, and the keys show the question that's open" {
  tab = after_phrases(["sol mi do", "re fa do"])
  tab.click("1. You bring it home")
  wait(10s)
  expect tab.texts(css(".note.role-ending")) == ["mi", "fa", "sol"]
  expect numbered_keys(tab) == "2nd do, 3rd re, 1st mi"
  expect tab.has_text(css(".invitation"), "Begin with mi, do, re")
}

test "a phrase that came home is listed so, though he gave way" {
  tab = open_tab("/")
  sing(tab, "sol mi do")
  wait(1700ms)
  hear_out(tab, "la")
  tab.click("1. You bring it home")
  wait(10s)
  expect tab.is_visible("He gave way before he could finish.")
}

test "an encore plays every exchange in order" {
  tab = after_two_exchanges()
  tab.click("Encore")
  wait(20s)
  expect harp_pitches()[3..] == [72, 69, 74]
  expect clarinet_pitches()[7..] == [70, 67, 69, 65, 67, 64, 67, 65, 70, 69, 67, 64, 65]
}

test "an encore gives way to a key, and to Stop" {
  tab = after_two_exchanges()
  tab.click("Encore")
  wait(700ms)
  hushes = Sound.hush_clarinet.calls.size
  if each(true, false) { tab.key_down(key_of("do")) } else { tab.click("Stop") }
  wait(20s)
  expect clarinet_pitches()[7..] == [70] and Sound.hush_clarinet.calls.size == hushes + 1
}

test "nothing can be replayed over the player's phrase" {
  tab = after_two_exchanges()
  tab.press(key_of("do"))
  expect tab.is_disabled("Encore") and tab.is_disabled("1. He gives way")
}

test "starting over asks first, and silences a reply that's coming or under way" {
  (time, notes) = each((1500ms, 0), (2s, 1))
  tab = after_two_exchanges()
  tab.click("Start over")
  tab.click("Cancel")
  expect tab.count(css(".history li")) == 2
  tab.press(key_of("mi"))
  wait(time)
  tab.click("Start over")
  tab.click("New duet")
  wait(10s)
  expect clarinet_pitches().size == 7 + notes and tab.count(css(".history li")) == 0
  expect tab.is_visible("After you.") and tab.is_disabled("Encore")
}

test "starting over forgets the duet, and keeps the mood and his patience" {
  tab = open_tab("/")
  for button in ["Wistful", "Eager"] { tab.click(button) }
  hear_out(tab, "sol mi do")
  for button in ["Start over", "New duet"] { tab.click(button) }
  expect tab.texts(css("[aria-pressed=true]")) == ["Wistful", "Eager"]
  expect tab.count(css(".history, .rose")) == 0 and tab.is_visible("After you.")

  // His first note comes 1.4 s after the last tap.
  blown = clarinet_pitches().size
  sing(tab, "sol mi do")
  wait(1090ms)
  expect clarinet_pitches().size == blown
  wait(20ms)
  expect clarinet_pitches().size == blown + 1
  wait_out_reply()
  expect tab.count(css(".credit")) == 0
    and tab.texts(css(".comment > *")) == [
      "You came home, so he leaves a question on sol.",
      "He echoes “sol mi do” 1, 2 and 3 steps lower. {advice}",
    ]
}

test "a reload keeps the duet" {
  tab = after_two_exchanges()
  tab.reload()
  expect tab.texts(css(".history li")) == ["2. He brings it home", "1. He gives way"]
}

// Plays a duet, and returns what the page then shows, and the pitches of its encore.
fn play_duet(seed: Int, has_reloads: Bool) -> (List<Text>, List<Int>) {
  var rng = random.new(u64(seed))
  tab = open_tab("/")
  for round in 0..2 {
    for _ in 0..=rng.below(4) {
      tab.press(key_of(["do", "mi", "fa", "DO"][rng.below(4)]))
      wait([100ms, 300ms, 900ms][rng.below(3)])
    }

    // His reply is heard out, or else cut short by a key, a replay or a new duet.
    wait(1900ms)
    match (seed + round) % 4 {
      1 => tab.press(key_of("la"))
      2 => tab.click(css(".history li:last-child button"))
      3 => for button in ["Start over", "New duet"] { tab.click(button) }
      else => {}
    }

    wait(30s)
    if has_reloads { tab.reload() }
  }

  // A reload turns the score to the latest exchange, so the other tab has to turn there too.
  hear_out(tab, "DO")
  shown = tab.texts(css(".remark, .note, .unheard span, .comment > *, .history li"))
  (plucked, blown) = (harp_pitches().size, clarinet_pitches().size)
  tab.press_in("Encore", "enter")
  wait(2m)
  (shown, harp_pitches()[plucked..] + clarinet_pitches()[blown..])
}

test "reloads change nothing about a duet, and nor does a duet in another tab" {
  set_time_limit(120s)
  seed = each(0..4)
  expect play_duet(seed, true) == play_duet(seed, false)
}

test "a saved duet that's damaged gives way to a new one" {
  tab = after_two_exchanges()
  saved = tab.stored(:tab, "duet") else panic("the duet is saved")
  tab.store(
    :tab,
    "duet",
    each(
      saved[..20],
      saved.replace(`"degree":4`, `"degree":8`),
      saved.replace(`"length":300`, `"length":0`),
      `[{"call":[]}]`,
    ),
    is_heard: false,
  )
  tab.reload()
  hear_out(tab, "DO")
  expect tab.texts(css(".history li")) == ["1. You bring it home"]
}

test "a duet that can't be saved goes on, and the page says so" {
  tab = after_two_exchanges()
  tab.set_storage_full(true)
  hear_out(tab, "DO")
  expect tab.count(css(".history li")) == 3
  expect tab.is_visible("Your changes couldn't be saved on this device.")
}

test "a reload in his reply keeps the phrase, and an encore wakes the sound before it begins" {
  tab = open_tab("/")
  tab.press(key_of("la"))
  wait(2s)
  tab.reload()
  wakes = Sound.wake.calls.size
  tab.click("Encore")
  expect Sound.wake.calls.size == wakes + 1
  wait(5s)
  expect harp_pitches() == [74, 74] and clarinet_pitches() == [72, 72, 70, 69, 67, 65]
}
