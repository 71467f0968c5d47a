// Taking up his question and bringing back a theme, as the player meets them on the page.
import test_tabs { BrowserTab, css, wait }
import ./helpers { Silence, after_phrases, clarinet_pitches, hear_out, sing }
import ./sound { Sound }

with test_tabs, Sound = Silence {}

const advice = "Play a little shape twice in a row, and he’ll spot it."

fn detail(tab: BrowserTab) -> Text { tab.texts(css(".comment span")).join("") }

test "a phrase that opens with his question takes it up, and he borrows those notes" {
  tab = after_phrases(["sol mi do", "mi fa sol mi re do"])
  expect tab.texts(css(".comment > *")) == [
    "You came home, so he leaves a question on re.",
    "He echoes “mi fa sol” 2, 3 and 4 steps lower. You took up his question.",
  ]
}

test "his question isn't taken up on other keys, or later in the phrase" {
  (phrase, shape) = each(("fa sol la fa re do", "fa sol la fa"), ("do mi fa sol", "do mi fa sol"))
  tab = after_phrases(["sol mi do", phrase])
  expect detail(tab) == "He echoes “{shape}” 2 and 3 steps lower. {advice}"
}

test "a question that he never finished can't be taken up" {
  tab = after_phrases([])
  sing(tab, "sol mi do")
  wait(2s)
  expect clarinet_pitches().size == 2
  hear_out(tab, "mi fa sol mi re do")
  expect detail(tab) == "He echoes “mi fa sol mi” 2 and 3 steps lower. {advice}"
}

test "a repeat is still the main motif, and the question is credited too" {
  tab = after_phrases(["sol mi do", "mi fa sol DO ti DO ti la"])
  expect detail(tab)
    == "He echoes “do ti” 2, 3 and 4 steps lower. He heard you play that shape twice. You took up his question."
}
