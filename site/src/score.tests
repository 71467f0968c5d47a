import random
import test_tabs { BrowserTab, css, open_tab, wait }
import ./helpers { Silence, hear_out, in_rhythm, key_of, play_notes, sing, wait_out_reply }
import ./phrase { Note }
import ./sound { Sound }

with test_tabs, Sound = Silence {}

test "notes appear as they're played, and the reply and its brackets after a pause" {
  tab = open_tab("/")
  sing(tab, "do re mi - mi fa sol")
  expect tab.texts(css(".note")).join(" ") == "do re mi mi fa sol"
  expect tab.count(css(".bracket")) == 0
  wait_out_reply()
  expect tab.texts(css(".note.role-borrowed")).join(" ") == "mi fa sol"
  expect tab.texts(css(".note.role-echo")).join(" ") == "re mi fa do re mi ti do re"
  expect tab.texts(css(".note.role-ending")).join(" ") == "ti do"
  expect tab.texts(css(".bracket .long")).join(", ")
    == "your motif, borrowed, 1 step lower, 2 steps lower, 3 steps lower, way home"
}

test "each note is drawn at the height of its degree, under its bracket" {
  tab = open_tab("/")
  hear_out(tab, "sol DO")
  lines = tab.bounding_boxes(css(".home-line"))
  step = (lines[1].y - lines[0].y) / 7.0
  notes = tab.bounding_boxes(css(".note"))
  heights = notes.map(box => ((lines[1].y - box.y - box.height / 2.0) / step).round().to_fixed(0))
  expect heights.join(" ") == "4 7 3 6 2 5 1 4 2 3 4"
  for i, bracket in tab.bounding_boxes(css(".bracket")) {
    expect (bracket.x - notes[2 * i].x).abs() < 1.0 and bracket.y < notes[2 * i].y
    expect notes.all(note => not note.overlaps(bracket))
  }

  expect tab.texts(css(".bracket.role-ending")) == ["new question"]
}

test "the reply fills in as it sounds, until a new phrase takes its place" {
  tab = open_tab("/")
  sing(tab, "sol mi")
  wait(1s)
  expect tab.count(css(".unheard")) == 8 and tab.count(css(".sounding")) == 0
  wait(1s)
  expect tab.count(css(".unheard")) == 6 and tab.texts(css(".sounding")) == ["re"]
  tab.press(key_of("ti"))
  expect tab.texts(css(".note")) == ["ti"]
}

test "the reply that's drawn during his bow is the one that he plays" {
  tab = open_tab("/")
  for phrase in ["mi re do", "sol mi", "mi re do"] {
    sing(tab, phrase)
    wait(1s)
    drawn = tab.texts(css(".note, .bracket"))
    wait_out_reply()
    expect tab.texts(css(".note, .bracket")) == drawn
  }
}

test "on a phone, the brackets say the same in fewer letters" {
  tab = open_tab("/")
  tab.resize(390, 800)
  hear_out(tab, "sol mi")
  expect tab.bounding_boxes(css(".bracket span")).all(label => label.width < 70.0)
  expect tab.texts(css(".bracket")) == ["borrowed", "↓1", "↓2", "↓3", "home"]
}

test "on a phone, “borrowed” is clear of the note after it and the bracket before it" {
  (phrase, borrowed) = each(
    ("do re mi do re mi sol", "do re mi"),
    ("mi re do re mi mi mi - re re re - mi sol sol", "re re re"),
  )
  tab = open_tab("/")
  tab.resize(390, 800)
  hear_out(tab, phrase)
  expect tab.texts(css(".note.role-borrowed")).join(" ") == borrowed
  expect_clear_labels(tab)
}

test "whatever is played, on any screen, every label is clear and on the paper" {
  set_time_limit(300s)
  var rng = random.new(each(0..4))
  tab = open_tab("/")
  for _ in 0..6 {
    shape = random_notes(edit rng, 1 + rng.below(5))
    lead = random_notes(edit rng, rng.below(8))
    play_notes(tab, lead + shape + shape + random_notes(edit rng, rng.below(8)))
    wait(20s)
    expect_clear_labels_at_any_width(tab)
  }
}

test "labels are clear over the narrowest brackets" {
  set_time_limit(120s)
  notes = each(
    // A quick ending, after one or two slow echoes that are higher than it.
    in_rhythm("do fa re DO mi", [80, 1000, 1000, 1000, 1000]),
    in_rhythm("do fa re la sol", [80, 1000, 1000, 1000, 1000]),
    in_rhythm("do fa re DO mi", [80, 600, 600, 600, 600]),
    in_rhythm("do fa re la sol", [80, 600, 600, 600, 600]),
    // A quick pair at each end of a slow phrase, and then beside a much wider playing of itself.
    in_rhythm("ti la ti la DO do fa fa re", [80, 80, 80, 80, 1000, 1000, 1000, 1000, 1000]),
    in_rhythm("do do re fa ti mi DO re la do DO la DO ti DO ti", [80; 16]),
    in_rhythm("sol mi sol mi fa", [110, 1000, 80, 80, 1000]),
  )

  tab = open_tab("/")
  play_notes(tab, notes)
  wait(20s)
  expect_clear_labels_at_any_width(tab)
}

fn random_notes(edit rng: random.Rng, count: Int) -> List<Note> {
  List.filled_by(count, _ => Note { degree: rng.below(8), length: [80, 300, 1000][rng.below(3)] })
}

fn expect_clear_labels_at_any_width(tab: BrowserTab) {
  for width in [320, 390, 560, 1366] {
    tab.resize(width, if width == 320 { 560 } else { 800 })
    expect_clear_labels(tab)
  }
}

fn expect_clear_labels(tab: BrowserTab) {
  expect tab.texts(css(".bracket.role-borrowed")) == ["borrowed"]
  paper = tab.bounding_box(css(".score"))
  brackets = tab.bounding_boxes(css(".bracket"))
  var drawn = brackets + tab.bounding_boxes(css(".note span"))
  for i, label in tab.bounding_boxes(css(".bracket span")) {
    if label.width == 0.0 { continue }  // A narrow dotted bracket has no words.
    expect drawn.filter(other => other.overlaps(label)) == []
    expect label.x < brackets[i].x + brackets[i].width / 2.0 < label.x + label.width
    expect paper.x < label.x and label.x + label.width < paper.x + paper.width and paper.y < label.y
    drawn.push(label)
  }
}
