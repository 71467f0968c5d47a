import test_tabs { open_tab, wait }
import ./helpers { Silence, clarinet_pitches, harp_pitches, play_letters }

with test_tabs, Sound = Silence {}

test "a phrase on the harp is answered on the clarinet, in its own rhythm" {
  tab = open_tab("/")
  play_letters(tab, "asd dfg")
  expect harp_pitches() == [65, 67, 69, 69, 70, 72]
  wait(10s)
  expect clarinet_pitches() == [67, 69, 70, 65, 67, 69, 64, 65, 67, 64, 65]
  lengths = Sound.play_clarinet.calls.map(call => call.args.length)
  expect lengths == [300, 300, 600, 300, 300, 600, 300, 300, 600, 300, 900]
}

test "a key hushes him in the middle of a note, and he waits for as long as it's held" {
  tab = open_tab("/")
  play_letters(tab, "gd")
  wait(2s)
  expect clarinet_pitches() == [70, 67]
  hushes = Sound.hush_clarinet.calls.size
  tab.key_down("h")
  expect Sound.hush_clarinet.calls.size == hushes + 1
  tab.key_repeat("h")
  wait(30s)
  expect clarinet_pitches() == [70, 67] and harp_pitches() == [72, 69, 74]
  tab.key_up("h")
  wait(30s)
  expect clarinet_pitches() == [70, 67, 70, 69, 67, 65]
}

test "a click, a tap, Enter, Space and a screen reader each play a key once" {
  tab = open_tab("/")
  tab.click("do")
  tab.tap("re")
  tab.press_in("mi", "enter")
  tab.press_in("fa", "space")
  tab.fire_event("high do", "click")
  expect harp_pitches() == [65, 67, 69, 70, 77]
  wait(3s)
  expect not clarinet_pitches().is_empty()
}

test "leaving the window lets go of a key" {
  tab = open_tab("/")
  tab.key_down("h")
  tab.hide()
  tab.show()
  wait(10s)
  expect clarinet_pitches() == [72, 70, 69, 67, 65]
}
