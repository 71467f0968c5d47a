// The finale and its curtain call, as the player meets them on the page.
import test_tabs { BrowserTab, css, wait }
import ./helpers {
  Silence, after_phrases, clarinet_pitches, detail, harp_pitches, hear_out, key_of, numbered_keys,
  sing, wait_out_reply,
}
import ./sound { Sound }

with test_tabs, Sound = Silence {}

const buttons = css(".actions button")
const curtain_call = css(".curtain-call")

fn after_five_exchanges() -> BrowserTab {
  after_phrases(["do mi sol", "DO ti la", "do fa re", "sol sol mi", "la la fa re"])
}

// His question on re is open.
fn after_a_question_taken_up() -> BrowserTab { after_phrases(["sol mi do", "mi fa sol mi re do"]) }

test "the harp plays three themes, and the clarinet brings each one home" {
  set_time_limit(120s)
  tab = after_five_exchanges()
  (plucked, blown) = (harp_pitches().size, clarinet_pitches().size)
  tab.click("Finale")
  expect tab.texts(buttons) == ["Show me how", "Encore", "Stop"]
  wait(7050ms)
  expect tab.count(curtain_call) == 0
  wait(100ms)
  expect tab.count(curtain_call) == 1
    and detail(tab) == "It had 5 exchanges, no question taken up and 1 theme brought back. Play on!"
  expect harp_pitches()[plucked..] == [65, 69, 72, 77, 76, 74, 74, 74, 70]
  expect clarinet_pitches()[blown..] == [58, 62, 65, 69, 67, 65, 69, 69, 65]
  expect Sound.play_clarinet.calls[blown..].map(call => call.args.length)
    == [300, 300, 300, 300, 300, 300, 300, 300, 2000]
  expect tab.texts(buttons) == ["Show me how", "Encore", "Finale"]
}

test "the score shows each pair as it's played, with its exchange and how far it moved" {
  tab = after_five_exchanges()
  tab.click("Finale")
  wait(1s)
  var shown = List<Text>()
  for _ in 0..3 {
    shown.push(tab.texts(css(".note, .bracket .long")).join(" "))
    expect tab.count(css(".unheard")) == 2 and tab.count(css(".sounding.role-echo")) == 1
    expect tab.count(css(".maestro.playing, .piano-key.shown")) == 2
    wait(1800ms)
  }

  expect shown == [
    "do mi sol fa la do exchange 1 4 steps lower",
    "do ti la mi re do exchange 2 5 steps lower",
    "la la fa mi mi do exchange 4 3 steps lower",
  ]

  expect tab.texts(css(".comment > *"))
    == ["The finale.", "The harp recalls “la la fa”, and he brings it home, 3 steps lower."]
}

test "in an empty duet, or during your phrase or his bow, Finale does nothing" {
  tab = after_phrases([])
  expect tab.is_disabled("Finale")
  tab.press_in("Finale", "enter")
  hear_out(tab, "la")
  expect harp_pitches() == [74] and not tab.is_disabled("Finale")

  sing(tab, "do re")
  wait(each(0ms, 1200ms))
  expect tab.is_disabled("Finale")
  tab.press_in("Finale", "enter")
  hear_out(tab, "mi")
  expect harp_pitches() == [74, 65, 67, 69] and tab.count(css(".history li")) == 2
}

test "a key hushes a finale, and takes up the question that was open before it" {
  tab = after_a_question_taken_up()
  blown = clarinet_pitches().size
  tab.click("Finale")
  wait(1s)
  hushes = Sound.hush_clarinet.calls.size
  tab.press(key_of("mi"))
  expect Sound.hush_clarinet.calls.size == hushes + 1 and tab.is_visible("I am all ears.")
  always(
    () => tab.count(curtain_call) == 0,
    () => {
      wait(300ms)
      sing(tab, "do re sol")
      expect clarinet_pitches()[blown..] == [60]
      wait_out_reply()
    },
  )

  expect_third_exchange(tab)
}

test "a key opens the curtains, and the same duet goes on" {
  tab = after_a_question_taken_up()
  (plucked, blown) = (harp_pitches().size, clarinet_pitches().size)
  tab.click("Finale")
  wait(1m)
  expect harp_pitches()[plucked..] == [72, 69, 65, 69, 70, 72]
  expect clarinet_pitches()[blown..] == [60, 57, 53, 62, 64, 65]
  expect tab.count(curtain_call) == 1 and numbered_keys(tab) == "2nd do, 3rd re, 1st mi"
  expect detail(tab).contains("2 exchanges, 1 question taken up and no theme brought back")
  sing(tab, "mi")
  expect tab.count(curtain_call) == 0
  hear_out(tab, "do re sol")
  expect_third_exchange(tab)
}

fn expect_third_exchange(tab: BrowserTab) {
  expect tab.count(css(".history li")) == 3
  expect detail(tab) == "He echoes “mi do re” 1, 3 and 5 steps lower. You took up his question."
}

test "anything else that's played opens the curtains, and so does a reload or starting over" {
  step = each("Encore", "Finale", "Show me how", "1. He brings it home", "reload", "Start over")
  tab = after_phrases(["la"])
  tab.click("Finale")
  wait(3s)
  tab.click("Wistful")
  expect tab.count(curtain_call) == 1
  if step == "reload" { tab.reload() } else { tab.click(step) }
  if step == "Start over" { tab.click("New duet") }
  expect tab.count(curtain_call) == 0 and not detail(tab).contains("taken up")
}

test "Stop ends a finale, and a finale and an encore take over from each other" {
  tab = after_phrases(["DO ti DO ti la"])
  blown = clarinet_pitches().size
  tab.click("Finale")
  tab.click("Encore")
  expect tab.texts(buttons) == ["Show me how", "Stop", "Finale"]
  tab.click("Finale")
  wait(700ms)
  tab.click("Stop")
  wait(10s)
  expect clarinet_pitches()[blown..] == [67] and tab.count(curtain_call) == 0
}

test "he gives way to a finale as he does to an encore, so his question never opens" {
  tab = after_phrases([])
  sing(tab, "sol mi do")
  wait(2s)
  tab.click("Finale")
  wait(10s)
  expect clarinet_pitches() == [70, 67, 60, 57, 53] and tab.count(css(".order")) == 0
}
