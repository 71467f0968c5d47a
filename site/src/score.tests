import test_tabs { BrowserTab, css, open_tab, wait }
import ./helpers { Silence, play_letters }
import ./sound { Sound }

with test_tabs, Sound = Silence {}

test "notes appear as they're played, and the reply and its brackets after a pause" {
  tab = open_tab("/")
  play_letters(tab, "asd dfg")
  expect tab.texts(css(".note")).join(" ") == "do re mi mi fa sol"
  expect tab.count(css(".bracket")) == 0
  wait(10s)
  expect tab.texts(css(".note.role-borrowed")).join(" ") == "mi fa sol"
  expect tab.texts(css(".note.role-echo")).join(" ") == "re mi fa do re mi ti do re"
  expect tab.texts(css(".note.role-ending")).join(" ") == "ti do"
  expect tab.texts(css(".bracket .long")).join(", ")
    == "your motif, borrowed, 1 step lower, 2 steps lower, 3 steps lower, way home"
}

test "each note is drawn at the height of its degree, under its bracket" {
  tab = open_tab("/")
  play_letters(tab, "gk")
  wait(10s)
  lines = tab.bounding_boxes(css(".home-line"))
  step = (lines[1].y - lines[0].y) / 7.0
  notes = tab.bounding_boxes(css(".note"))
  heights = notes.map(box => ((lines[1].y - box.y - box.height / 2.0) / step).round().to_fixed(0))
  expect heights.join(" ") == "4 7 3 6 2 5 1 4 2 3 4"
  for i, bracket in tab.bounding_boxes(css(".bracket")) {
    expect (bracket.x - notes[2 * i].x).abs() < 1.0 and bracket.y < notes[2 * i].y
    expect notes.all(note => not note.overlaps(bracket))
  }

  expect tab.texts(css(".bracket.role-ending")) == ["new question"]
}

test "the reply fills in as it sounds, until a new phrase takes its place" {
  tab = open_tab("/")
  play_letters(tab, "gd")
  wait(1s)
  expect tab.count(css(".unheard")) == 8 and tab.count(css(".sounding")) == 0
  wait(1s)
  expect tab.count(css(".unheard")) == 6 and tab.texts(css(".sounding")) == ["re"]
  tab.press("j")
  expect tab.texts(css(".note")) == ["ti"]
}

test "on a phone, the brackets say the same in fewer letters" {
  tab = open_tab("/")
  tab.resize(390, 800)
  play_letters(tab, "gd")
  wait(10s)
  expect tab.bounding_boxes(css(".bracket span")).all(label => label.width < 70.0)
  expect tab.texts(css(".bracket")) == ["borrowed", "↓1", "↓2", "↓3", "home"]
}

test "on a phone, “borrowed” is clear of the note after it and the bracket before it" {
  (letters, borrowed) = each(("asdasdg", "do re mi"), ("dsasddd sss dgg", "re re re"))
  tab = open_tab("/")
  tab.resize(390, 800)
  play_letters(tab, letters)
  wait(10s)
  expect tab.texts(css(".note.role-borrowed")).join(" ") == borrowed
  expect_clear_labels(tab)
}

fn expect_clear_labels(tab: BrowserTab) {
  expect tab.texts(css(".bracket.role-borrowed")) == ["borrowed"]
  drawn = tab.bounding_boxes(css(".note span, .bracket"))
  for label in tab.bounding_boxes(css(".bracket span")).filter(box => box.width > 0.0) {
    expect drawn.filter(other => other.overlaps(label)) == []
  }
}
