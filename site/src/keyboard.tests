import test_tabs { css, open_tab, wait }

with test_tabs

const down = css(".piano-key.down span")

test "letters and digits hold their keys down" {
  tab = open_tab("/")
  tab.key_down("d")
  tab.key_down("7")
  expect tab.texts(down) == ["mi", "ti"]
  tab.key_up("d")
  expect tab.texts(down) == ["ti"]
}

test "a shortcut of the browser's isn't a note" {
  tab = open_tab("/")
  tab.key_down("ctrl")
  tab.key_down("d")
  expect tab.count(down) == 0
}

test "a mouse that slides off a key lets it go" {
  tab = open_tab("/")
  tab.hover("fa")
  tab.pointer_down()
  expect tab.texts(down) == ["fa"]
  tab.point_at(css("h1"), 5.0, 5.0)
  expect tab.count(down) == 0
}

test "an interrupted touch lets go of every key" {
  tab = open_tab("/")
  tab.finger_down("re", 20.0, 40.0)
  tab.finger_down("la", 20.0, 40.0, finger: 2)
  expect tab.texts(down) == ["re", "la"]
  tab.cancel_touch()
  expect tab.count(down) == 0
}

test "the keys light up with his reply, even where it goes below them" {
  tab = open_tab("/")
  tab.press("s")
  wait(2s)
  for name in ["do", "ti", "la", "ti", "do"] {
    expect tab.name_of(css(".piano-key.shown")) == name
    wait(400ms)
  }

  wait(1s)
  expect tab.count(css(".piano-key.shown")) == 0
}

test "Command lets go of a key, whose release a Mac would never report" {
  tab = open_tab("/")
  tab.key_down("d")
  tab.key_down("meta")
  expect tab.count(down) == 0
}

test "a press that ended without a click doesn't swallow a screen reader's next one" {
  tab = open_tab("/")
  if each(true, false) {
    tab.hover("fa")
    tab.pointer_down()
    tab.point_at(css("h1"), 5.0, 5.0)
    tab.pointer_up()
  } else {
    tab.finger_down("fa", 20.0, 40.0)
    tab.cancel_touch()
  }

  wait(2s)
  expect tab.texts(css(".remark")) == ["Allow me to see it home."]
  tab.fire_event("fa", "click")
  expect tab.texts(css(".remark")) == ["Oh, pardon me! After you."]
}
