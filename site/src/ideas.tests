import test_tabs { css, open_tab, wait }
import ./helpers { Silence, harp_pitches }
import ./motif { main_motif }
import ./sound { Sound }

test "every idea has a shape that comes back" {
  expect ideas.all(idea => main_motif(idea).times_played() >= 2)
}

test "an idea is played on the keys and answered, and the next is another"
    with test_tabs, Sound = Silence {} {
  tab = open_tab("/")
  example = tab.texts(css(".note"))
  tab.click("Show me how")
  expect tab.texts(css(".piano-key.down span")) == ["mi"]
  wait(15s)
  expect harp_pitches() == [69, 70, 72, 70, 72, 74] and tab.texts(css(".note")) == example
  tab.click("Show me how")
  wait(15s)
  expect tab.texts(css(".history li span")) == ["2. You bring it home", "1. He brings it home"]
  expect tab.texts(css(".history small")) == ["You brought back the theme from exchange 1."]
}

test "an idea gives way to the player, even during its pause" with test_tabs, Sound = Silence {} {
  tab = open_tab("/")
  tab.click("Show me how")
  wait(each(600ms, 2600ms))
  tab.press("h")
  wait(15s)
  expect tab.texts(css(".note")).join(" ") == "la sol fa mi re do"
  expect tab.count(css(".history li")) == 1 and tab.count(css(".piano-key.down")) == 0
}

test "starting over ends an idea" with test_tabs, Sound = Silence {} {
  tab = open_tab("/")
  tab.press("h")
  wait(10s)
  tab.click("Show me how")
  tab.click("Start over")
  tab.click("New duet")
  wait(15s)
  expect tab.is_visible("After you.") and harp_pitches() == [74, 69]
}

test "an idea doesn't break into the player's phrase" with test_tabs, Sound = Silence {} {
  tab = open_tab("/")
  tab.focus("Show me how")
  tab.press("h")
  tab.press("enter")
  wait(15s)
  expect harp_pitches() == [74]
}
