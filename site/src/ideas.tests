import test_tabs { becomes_true, css, open_tab, wait }
import ./helpers { Silence, detail, harp_pitches, hear_out, key_of }
import ./motif { main_motif }
import ./sound { Sound }

test "every idea has a shape that comes back" {
  expect ideas.all(idea => main_motif(idea).times_played() >= 2)
}

test "an idea is played on the keys and answered, and the next is another"
    with test_tabs, Sound = Silence {} {
  tab = open_tab("/")
  example = tab.texts(css(".note"))
  tab.click("Show me how")
  expect tab.texts(css(".piano-key.down span")) == ["mi"]
  wait(15s)
  expect harp_pitches() == [69, 70, 72, 70, 72, 74] and tab.texts(css(".note")) == example
  tab.click("Show me how")
  wait(15s)
  expect tab.texts(css(".history li span")) == ["2. You bring it home", "1. He brings it home"]
  expect tab.texts(css(".history small")) == ["You brought back the theme from exchange 1."]
}

test "the six ideas come round again, and a finale recalls three of them"
    with test_tabs, Sound = Silence {} {
  set_time_limit(120s)
  tab = open_tab("/")
  var borrowed = List<Text>()
  for _ in 0..7 {
    tab.click("Show me how")
    wait(20s)
    borrowed.push(tab.texts(css(".note.role-borrowed")).join(" "))
  }

  expect borrowed
    == ["fa sol la", "do re mi do", "la la", "ti sol do", "ti la sol", "re fa la", "fa sol la"]
  expect tab.texts(css(".history li:has(small) span"))
    == ["7. He brings it home", "2. You bring it home"]
  expect tab.texts(css(".history small"))
    == List.filled(2, "You brought back the theme from exchange 1.")

  tab.click("Finale")
  for (theme, drop) in [("fa sol la", 5), ("do re mi do", 7), ("ti sol do", 7)] {
    words = "The harp recalls “{theme}”, and he brings it home, {drop} steps lower."
    expect becomes_true(5s, () => tab.is_visible(words))
  }

  wait(10s)
  expect detail(tab)
    == "It had 7 exchanges, no question taken up and 2 themes brought back. Play on!"
}

test "an idea gives way to the player, even during its pause" with test_tabs, Sound = Silence {} {
  tab = open_tab("/")
  tab.click("Show me how")
  wait(each(600ms, 2600ms))
  tab.press(key_of("la"))
  wait(15s)
  expect tab.texts(css(".note")).join(" ") == "la sol fa mi re do"
  expect tab.count(css(".history li")) == 1 and tab.count(css(".piano-key.down")) == 0
}

test "starting over ends an idea" with test_tabs, Sound = Silence {} {
  tab = open_tab("/")
  hear_out(tab, "la")
  tab.click("Show me how")
  tab.click("Start over")
  tab.click("New duet")
  wait(15s)
  expect tab.is_visible("After you.") and harp_pitches() == [74, 69]
}

test "an idea doesn't break into the player's phrase" with test_tabs, Sound = Silence {} {
  tab = open_tab("/")
  tab.focus("Show me how")
  tab.press(key_of("la"))
  tab.press("enter")
  wait(15s)
  expect harp_pitches() == [74]
}
