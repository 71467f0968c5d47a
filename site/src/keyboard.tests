import test_tabs { css, open_tab, wait }
import ./helpers { Silence, harp_pitches, key_of }
import ./sound { Sound }

with test_tabs

const down = css(".piano-key.down span")

test "letters and digits hold their keys down" {
  tab = open_tab("/")
  tab.key_down("d")
  tab.key_down("7")
  expect tab.texts(down) == ["mi", "ti"]
  tab.key_up("d")
  expect tab.texts(down) == ["ti"]
}

test "the row from A to K plays the eight keys, and so does the row from 1 to 8"
    with Sound = Silence {} {
  tab = open_tab("/")
  for key in each("asdfghjk", "12345678").chars { tab.press("{key}") }
  expect harp_pitches() == [65, 67, 69, 70, 72, 74, 76, 77]
}

test "a shortcut of the browser's isn't a note" {
  tab = open_tab("/")
  tab.key_down("ctrl")
  tab.key_down("d")
  expect tab.count(down) == 0
}

test "a mouse that slides off a key lets it go" {
  tab = open_tab("/")
  tab.hover("fa")
  tab.pointer_down()
  expect tab.texts(down) == ["fa"]
  tab.point_at(css("h1"), 5.0, 5.0)
  expect tab.count(down) == 0
}

test "an interrupted touch lets go of every key" {
  tab = open_tab("/")
  tab.finger_down("re", 20.0, 40.0)
  tab.finger_down("la", 20.0, 40.0, finger: 2)
  expect tab.texts(down) == ["re", "la"]
  tab.cancel_touch()
  expect tab.count(down) == 0
}

test "the keys light up with his reply, even where it goes below them" {
  tab = open_tab("/")
  tab.press(key_of("re"))
  wait(2s)
  for name in ["do", "ti", "la", "ti", "do"] {
    expect tab.name_of(css(".piano-key.shown")) == name
    wait(400ms)
  }

  wait(1s)
  expect tab.count(css(".piano-key.shown")) == 0
}

test "Command lets go of a key, whose release a Mac would never report" {
  tab = open_tab("/")
  tab.key_down(key_of("mi"))
  tab.key_down("meta")
  expect tab.count(down) == 0
}

test "a press that ended without a click doesn't swallow a screen reader's next one" {
  tab = open_tab("/")
  if each(true, false) {
    tab.hover("fa")
    tab.pointer_down()
    tab.point_at(css("h1"), 5.0, 5.0)
    tab.pointer_up()
  } else {
    tab.finger_down("fa", 20.0, 40.0)
    tab.cancel_touch()
  }

  wait(2s)
  expect tab.texts(css(".remark")) == ["Allow me to see it home."]
  tab.fire_event("fa", "click")
  expect tab.texts(css(".remark")) == ["Oh, pardon me! After you."]
}

test "he waits for a mouse that holds a key by its very edge" {
  tab = open_tab("/")
  key = tab.bounding_box("fa")
  edge = key.y + key.height - 2.0
  tab.point_at(css("main"), key.x + 40.0, edge)
  tab.pointer_down()
  tab.point_at(css("main"), key.x + 41.0, edge)
  wait(3s)
  expect tab.texts(down) == ["fa"] and tab.texts(css(".remark")) == ["I am all ears."]
}

test "the keys stay still when he mentions the cap on a narrow phone" {
  tab = open_tab("/")
  tab.resize(320, 700)
  keys = tab.bounding_box(css(".keyboard"))
  for _ in 0..5 {
    tab.press(key_of("mi"))
    wait(6s)
  }

  expect tab.is_visible("Your cap, dear colleague. No matter!")
  expect tab.bounding_box(css(".keyboard")) == keys
}

test "a context menu lets go of a key, whose release it may take" {
  tab = open_tab("/")
  tab.key_down(key_of("mi"))
  wait(200ms)
  tab.right_click(css(".stage"))
  expect tab.count(down) == 0
  wait(1890ms)
  expect tab.count(css(".history li")) == 0
  wait(20ms)
  expect tab.count(css(".history li")) == 1 and tab.texts(css(".note.role-borrowed")) == ["mi"]
}

test "a long touch goes on holding its key, though the browser asks for a menu" {
  tab = open_tab("/")
  tab.finger_down("mi", 20.0, 40.0)
  wait(500ms)
  tab.right_click("mi")
  wait(4500ms)
  expect tab.texts(down) == ["mi"] and tab.texts(css(".remark")) == ["I am all ears."]
  tab.finger_up()
  wait(1890ms)
  expect tab.count(down) == 0 and tab.count(css(".history li")) == 0
  wait(20ms)
  expect tab.count(css(".history li")) == 1 and tab.texts(css(".note.role-borrowed")) == ["mi"]
}
