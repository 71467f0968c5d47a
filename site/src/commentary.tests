import test_tabs { css, open_tab, wait }
import ./helpers {
  Silence, advice, detail, hear_out, in_rhythm, notes_of, play_notes, sing, wait_out_reply,
}
import ./sound { Sound }

with test_tabs, Sound = Silence {}

const lines = css(".comment > *")

test "he finishes an unfinished phrase, as the page says he will" {
  tab = open_tab("/")
  expect tab.texts(lines)[0] == "Play a few notes, then pause."
  sing(tab, "DO do re mi - mi fa sol")
  expect tab.texts(lines)[0] == "You’re on sol, away from home."
  wait_out_reply()
  expect tab.texts(lines) == [
    "You stopped on sol, so he brings it home.",
    "He echoes “mi fa sol” 1, 2 and 3 steps lower. He heard you play that shape twice.",
  ]
}

test "he questions a settled phrase, as the page says he will" {
  tab = open_tab("/")
  sing(tab, "sol mi re do")
  expect tab.texts(lines) == ["You’re home.", "Stop here and he’ll ask you a new question."]
  wait_out_reply()
  expect tab.texts(lines) == [
    "You came home, so he leaves a question on sol.",
    "He echoes “sol mi re do” 1 and 2 steps lower. {advice}",
  ]
}

test "a lone note and a much repeated pair each get their own words" {
  tab = open_tab("/")
  hear_out(tab, "fa")
  expect detail(tab).ends_with("Give him a few more notes to work with.")
  hear_out(tab, "do do sol sol la la sol")
  expect detail(tab)
    == "He echoes “la la” 2, 3 and 4 steps lower. He heard you play that shape 3 times."
}

test "the cuckoo's call, played twice, is bracketed, counted and echoed" {
  tab = open_tab("/")
  hear_out(tab, "sol mi - sol mi - re do")
  expect tab.texts(css(".note.role-motif")) == ["sol", "mi"]
  expect tab.texts(css(".note.role-motif ~ .note.role-borrowed")) == ["sol", "mi"]
  expect tab.texts(css(".note.role-echo")).join(" ") == "fa re mi do re ti"
  expect tab.texts(css(".note.role-ending")).join(" ") == "mi fa sol"
  expect detail(tab)
    == "He echoes “sol mi” 1, 2 and 3 steps lower. He heard you play that shape twice."
}

test "a pair that's played twice is heard in a phrase of five notes" {
  tab = open_tab("/")
  hear_out(tab, "do re do re mi")
  expect tab.texts(css(".note.role-echo")).join(" ") == "ti do la ti sol la"
  expect tab.texts(css(".note.role-ending")).join(" ") == "ti do"
  expect detail(tab)
    == "He echoes “do re” 1, 2 and 3 steps lower. He heard you play that shape twice."
}

test "when he finds no repeat, he says how to make one" {
  (notes, shape) = each(
    (notes_of("sol mi"), "sol mi"),
    (notes_of("do re mi fa sol"), "do re mi fa sol"),
    (notes_of("sol mi DO sol mi fa"), "sol mi do sol"),
    (in_rhythm("sol mi sol mi re do", [200, 300, 600, 300, 300, 300]), "sol mi sol mi"),
  )

  tab = open_tab("/")
  play_notes(tab, notes)
  wait_out_reply()
  expect detail(tab).starts_with("He echoes “{shape}” ")
  expect detail(tab).ends_with(" lower. {advice}")
}

test "the longest advice stays on the paper, on any screen" {
  set_time_limit(120s)
  tab = open_tab("/")
  last = each("do", "sol")
  play_notes(tab, in_rhythm("sol sol sol sol {last}", [100, 200, 400, 800, 300]))
  wait(20s)
  expect detail(tab).ends_with(advice)
  spilled = [320, 360, 375, 390, 639, 640, 660, 700, 1024, 1366].filter(width => {
    tab.resize(width, 700)
    paper = tab.bounding_box(css(".score"))
    words = tab.bounding_box(css(".comment span"))
    words.y + words.height > paper.y + paper.height
  })

  expect spilled == []
}
