// Slow phrases and his shorter replies, as the player meets them on the page.
import test_tabs { BrowserTab, css, open_tab, wait }
import ./helpers {
  Silence, advice, clarinet_after, detail, harp_pitches, notes_of, numbered_keys, play_notes,
}
import ./sound { Sound }

with test_tabs, Sound = Silence {}

fn reply_to(tab: BrowserTab, phrase: Str, apart: Int) -> List<(Int, Int)> {
  clarinet_after(() => play_notes(tab, notes_of(phrase, apart: apart)))
}

fn echoes(degrees: [Int], length: Int) -> List<(Int, Int)> {
  degrees.map(degree => (degree, length))
}

fn ending(degrees: [Int]) -> List<(Int, Int)> {
  List.filled_by(degrees.size, i => (degrees[i], if i == degrees.size - 1 { 1500 } else { 500 }))
}

test "a slow phrase gets one echo and the way home, and the page shows just that" {
  tab = open_tab("/")
  expect reply_to(tab, "do mi sol fa", 700) == echoes([-1, 1, 3, 2], 700) + ending([1, 0])
  expect detail(tab) == "He echoes “do mi sol fa” 1 step lower. {advice}"
  expect tab.texts(css(".note")).join(" ") == "do mi sol fa ti re fa mi re do"
  expect tab.texts(css(".bracket .long")) == ["borrowed", "1 step lower", "way home"]
  expect tab.count(css(".unheard")) == 0 and tab.count(css(".history rect")) == 10
}

test "the shorter reply is drawn during his bow, and is over 4.8 s after its first note" {
  tab = open_tab("/")
  play_notes(tab, notes_of("do mi sol fa", apart: 700))
  wait(1150ms)
  expect tab.texts(css(".unheard")).join(" ") == "ti re fa mi re do"
  wait(4800ms)
  expect tab.texts(css(".sounding")) == ["do"]
  wait(100ms)
  expect tab.count(css(".sounding")) == 0
}

test "a reply of exactly 6 s keeps both echoes, and a slightly slower one doesn't" {
  expect reply_to(open_tab("/"), "do mi sol fa", 500)
    == echoes([-1, 1, 3, 2, -2, 0, 2, 1], 500) + ending([-1, 0])
  expect reply_to(open_tab("/"), "do mi sol fa", 510) == echoes([-1, 1, 3, 2], 510) + ending([1, 0])
}

test "three echoes become two, and the ending sets out from the second" {
  tab = open_tab("/")
  expect reply_to(tab, "DO ti DO ti la", 650) == echoes([6, 5, 5, 4], 650) + ending([5, 6, 7])
  expect detail(tab) == "He echoes “do ti” 1 and 2 steps lower. He heard you play that shape twice."
}

test "a question after one echo is taken up, and a reload and an encore keep the short replies" {
  tab = open_tab("/")
  first = reply_to(tab, "sol mi do", 700)
  expect first == echoes([3, 1, -1], 700) + ending([2, 3, 4])
  second = reply_to(tab, "mi fa sol mi re do", 800)
  expect second == echoes([0, 1, 2], 800) + ending([2, 0, 1])
  expect detail(tab) == "He echoes “mi fa sol” 2 steps lower. You took up his question."

  page = css(".note, .unheard span, .bracket, .credit, .comment > *, .history li")
  shown = tab.texts(page)
  tab.reload()
  expect tab.texts(page) == shown
  expect clarinet_after(() => tab.click("Encore")) == first + second
}

test "his question's keys are marked from its last note, and 1, 2 and 3 still play do, re and mi" {
  tab = open_tab("/")
  play_notes(tab, notes_of("sol mi do", apart: 700))
  wait(4250ms)
  expect numbered_keys(tab) == ""
  wait(100ms)
  expect numbered_keys(tab) == "1st mi, 2nd fa, 3rd sol"
  for digit in ["1", "2", "3"] { tab.press(digit) }
  expect harp_pitches()[3..] == [65, 67, 69]
}

test "a finale may be longer than 6 s" {
  tab = open_tab("/")
  _ = reply_to(tab, "sol mi do", 700)
  _ = reply_to(tab, "mi fa sol mi re do", 800)
  plucked = harp_pitches().size
  heard = clarinet_after(() => {
    tab.click("Finale")
    wait(10_150ms)
    expect tab.count(css(".curtain-call")) == 0
    wait(100ms)
    expect tab.count(css(".curtain-call")) == 1
  })

  expect harp_pitches()[plucked..] == [72, 69, 65, 69, 70, 72]
  expect heard == echoes([-3, -5, -7], 700) + [(-2, 800), (-1, 800), (0, 2000)]
}

test "a shape that he echoed once is a theme, and a quicker return gets both echoes" {
  tab = open_tab("/")
  _ = reply_to(tab, "do mi sol fa", 700)
  expect reply_to(tab, "re fa la sol do", 300)
    == echoes([-1, 1, 3, 2, -2, 0, 2, 1], 300) + [(2, 300), (3, 300), (4, 900)]
  expect detail(tab)
    == "He echoes “re fa la sol” 2 and 3 steps lower. You brought back the theme from exchange 1."
}
