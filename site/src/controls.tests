import test_tabs { css, open_tab, wait }
import ./helpers { Silence, clarinet_pitches, harp_pitches, hear_out, key_of }
import ./sound { Sound }

with test_tabs, Sound = Silence {}

test "a mood retunes both instruments, and outlasts a reload" {
  tab = open_tab("/")
  tab.click("Wistful")
  tab.reload()
  expect tab.texts(css("[aria-pressed=true]")) == ["Wistful", "Polite"]
  hear_out(tab, "la")
  expect harp_pitches() == [73] and clarinet_pitches() == [72, 70, 68, 67, 65]
}

test "a replay is in the mood that's chosen now, and his patience outlasts a reload too" {
  tab = open_tab("/")
  hear_out(tab, "la")
  for button in ["Wistful", "Saintly"] { tab.click(button) }
  tab.reload()
  expect tab.texts(css("[aria-pressed=true]")) == ["Wistful", "Saintly"]
  tab.click("Encore")
  wait(5s)
  expect harp_pitches() == [74, 73] and clarinet_pitches()[5..] == [72, 70, 68, 67, 65]
}

test "his patience sets how long a pause ends the phrase" {
  (patience, pause) = each(("Eager", 700ms), ("Polite", 1200ms), ("Saintly", 2400ms))
  tab = open_tab("/")
  tab.press(key_of("la"))
  tab.click(patience)
  expect (tab.attribute(css(".meter div"), "style") else "").contains(" {pause.ms()}ms")
  wait(pause - 50ms)
  expect tab.is_visible("I am all ears.")
  wait(100ms)
  expect tab.is_visible("Allow me to see it home.")
}
