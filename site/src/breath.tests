// A breath in a phrase. On Polite he bows 1.2 s after a tap, and his first note comes at 1.9 s.
import test_tabs { BrowserTab, css, open_tab, wait }
import ./helpers { Silence, clarinet_pitches, detail, key_of, sing }
import ./sound { Sound }

with test_tabs, Sound = Silence {}

const exchanges = css(".history li")
const lines = css(".comment > *")
const remark = css(".remark")

// Taps the phrase, and waits until `time` after the last.
fn play_and_breathe(tab: BrowserTab, phrase: Str, time: Duration) {
  sing(tab, phrase)
  wait(time - 300ms)
}

fn phrase_shown(tab: BrowserTab) -> Text {
  tab.texts(css(".note:not(.role-echo):not(.role-ending)")).join(" ")
}

test "a key during his bow continues the phrase, and he hears a repeat across the breath" {
  tab = open_tab("/")
  always(
    () => tab.count(exchanges) == 0 and not tab.has_text(remark, "pardon"),
    () => {
      play_and_breathe(tab, "do re mi", 1500ms)
      expect tab.count(css(".maestro.bowing")) == 1
      expect tab.texts(lines)[0] == "You’re on mi, away from home."
      play_and_breathe(tab, "do re mi", 1890ms)
    },
  )

  wait(20ms)
  expect tab.count(exchanges) == 1 and clarinet_pitches().size == 1
  wait(20s)
  expect tab.count(exchanges) == 1
  expect detail(tab)
    == "He echoes “do re mi” 1 and 2 steps lower. He heard you play that shape twice."
}

test "seven slow taps are one phrase" {
  tab = open_tab("/")
  always(
    () => tab.count(css(".head .cap")) == 1,
    () => {
      for name in "do re mi do re mi sol".words() { play_and_breathe(tab, name, 1400ms) }
      wait(20s)
    },
  )

  expect tab.texts(exchanges) == ["1. He brings it home"]
  expect phrase_shown(tab) == "do re mi do re mi sol"
  expect detail(tab) == "He echoes “do re mi” 1 step lower. He heard you play that shape twice."
}

test "a bow that comes to nothing uses up no question or descent" {
  tab = open_tab("/")
  play_and_breathe(tab, "mi re do", 1500ms)
  play_and_breathe(tab, "re mi", 20s)
  expect tab.count(exchanges) == 1
  expect tab.texts(lines)[0] == "You stopped on mi, so he brings it home."
  play_and_breathe(tab, "mi re do", 20s)
  if each(false, true) { tab.reload() }
  expect tab.texts(exchanges) == ["2. You bring it home", "1. He brings it home"]
  expect tab.texts(lines)[0] == "You came home, so he leaves a question on sol."
  expect detail(tab).starts_with("He echoes “mi re do” 2, 3 and 4 steps lower.")
}

test "a key just before his first note joins the phrase" {
  tab = open_tab("/")
  play_and_breathe(tab, "do re mi", 1850ms)
  play_and_breathe(tab, "sol", 20s)
  expect tab.count(exchanges) == 1 and phrase_shown(tab) == "do re mi sol"
}

test "a key just after his first note interrupts him, and he begs your pardon only once" {
  tab = open_tab("/")
  play_and_breathe(tab, "do re mi", 2s)
  tab.press(key_of("sol"))
  expect clarinet_pitches().size == 1 and tab.texts(remark) == ["Oh, pardon me! After you."]
  if each(false, true) {
    wait(1500ms)
    tab.press(key_of("sol"))
    expect tab.texts(remark) == ["I am all ears."]
  }

  wait(20s)
  expect tab.texts(exchanges) == ["2. He brings it home", "1. He gives way"]
}

test "a key during his bow to “Show me how” drops the demonstration" {
  tab = open_tab("/")
  tab.click("Show me how")
  wait(3600ms)
  expect tab.count(css(".maestro.bowing")) == 1
  play_and_breathe(tab, "sol mi", 20s)
  expect tab.count(exchanges) == 1 and phrase_shown(tab) == "sol mi"
}

test "a reload keeps a phrase only once he has played a note" {
  (time, kept) = each((1500ms, 0), (2s, 1))
  tab = open_tab("/")
  play_and_breathe(tab, "do re mi", time)
  tab.reload()
  expect tab.count(exchanges) == kept
}

test "during his bow, the buttons don't break into the phrase" {
  button = each("Show me how", "Encore", "1. He brings it home")
  tab = open_tab("/")
  play_and_breathe(tab, "la", 20s)
  tab.focus(button)
  play_and_breathe(tab, "do re", 1500ms)
  expect tab.is_disabled(button)
  tab.press("enter")
  play_and_breathe(tab, "mi", 20s)
  expect tab.count(exchanges) == 2 and phrase_shown(tab) == "do re mi"
}

test "during his bow, more patience gives you the longer pause, and less doesn't hurry him" {
  (patience, first_note) = each(("Saintly", 3100ms), ("Eager", 1900ms))
  tab = open_tab("/")
  play_and_breathe(tab, "do re mi", 1500ms)
  tab.click(patience)
  wait(first_note - 1510ms)
  expect clarinet_pitches().is_empty()
  wait(20ms)
  expect clarinet_pitches().size == 1
}
