// Duets that earlier versions of the page saved.
import test_tabs { BrowserTab, css, open_tab, wait }
import ./helpers {
  Silence, advice, clarinet_after, clarinet_pitches, harp_pitches, notes_of, play_notes,
  wait_out_reply,
}
import ./phrase { Note }
import ./sound { Sound }

with test_tabs, Sound = Silence {}

// Each round is a phrase, and how many notes he had played if he gave way. This doesn't use the
// page's own way of saving, or a change to that would go unnoticed.
fn open_saved(rounds: [(List<Note>, Int?)]) -> BrowserTab {
  saved = rounds.map(((call, cut_at)) => {
    notes = call.map(note => `{"degree":` + "{note.degree}" + `,"length":` + "{note.length}" + `}`)
    place: Text = if cut_at is some(heard) { "{heard}" } else { "null" }
    `{"call":[` + notes.join(",") + `],"cut_at":` + place + `}`
  })

  tab = open_tab("/")
  tab.store(:tab, "duet", "[{saved.join(",")}]", is_heard: false)
  tab.reload()
  tab
}

test "a duet that was saved before he had a memory opens, with the credits that it earned" {
  // He gave way after 11 notes of the second reply, which now has only 8.
  tab = open_saved([(notes_of("do mi sol"), none), (notes_of("re fa la sol mi", apart: 500), 11)])
  expect tab.texts(css(".comment > *")) == [
    "He gave way before he could finish.",
    "He echoes “re fa la” 2 and 3 steps lower. You brought back the theme from exchange 1.",
  ]

  tab.click("Encore")
  wait(30s)
  expect clarinet_pitches().size == 11 + 8
}

test "an older duet in which he gave way still says so, and replays the shorter reply" {
  (cut_at, hollow) = each((9, "do"), (6, "do"), (3, "mi re do"))
  tab = open_saved([(notes_of("do mi sol fa", apart: 700), cut_at)])
  expect tab.texts(css(".history li")) == ["1. He gives way"]
  expect tab.texts(css(".unheard")).join(" ") == hollow
  expect clarinet_after(() => tab.click("1. He gives way"))
    == [(-1, 700), (1, 700), (3, 700), (2, 700), (1, 500), (0, 1500)]
  expect tab.texts(css(".comment > *"))
    == ["He gave way before he could finish.", "He echoes “do mi sol fa” 1 step lower. {advice}"]
}

test "an older question is open only if he finished it, however short his reply is now" {
  (cut_at, credits) = each((none, 1), (some(8), 0))
  tab = open_saved([(notes_of("sol mi do", apart: 700), cut_at)])
  play_notes(tab, notes_of("mi fa sol mi re do", apart: 800))
  wait_out_reply()
  expect tab.count(css(".credit")) == credits
}

test "an older duet, in which he gave way before his first note, still opens" {
  tab = open_saved([(notes_of("la", apart: 400), 0)])
  expect tab.count(css(".unheard")) == 5
  tab.click("1. He gives way")
  wait(5s)
  expect harp_pitches() == [74] and clarinet_pitches() == [72, 70, 69, 67, 65]
}
