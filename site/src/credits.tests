// Taking up his question and bringing back a theme, as the player meets them on the page.
import test_tabs { css, wait }
import ./helpers {
  Silence, advice, after_phrases, clarinet_pitches, detail, hear_out, key_of, numbered_keys, sing,
  wait_out_reply,
}
import ./sound { Sound }

with test_tabs, Sound = Silence {}

test "a phrase that opens with his question takes it up, and he borrows those notes" {
  tab = after_phrases(["sol mi do"])
  expect tab.texts(css(".invitation")) == ["Begin with mi, fa, sol to take up his question"]
  always(
    () => numbered_keys(tab) == "1st mi, 2nd fa, 3rd sol",
    () => {
      sing(tab, "mi fa sol mi re do")
      wait(1500ms)
    },
  )

  wait_out_reply()
  shown = tab.texts(css(".note, .bracket, .credit, .comment > *, .history li"))
  if each(false, true) { tab.reload() }
  expect tab.texts(css(".note, .bracket, .credit, .comment > *, .history li")) == shown
  expect tab.texts(css(".history li:first-child small")) == ["You took up his question."]
  expect numbered_keys(tab) == "2nd do, 3rd re, 1st mi"
  expect tab.texts(css("[aria-label=do] .order")) == ["2nd"]
  expect tab.texts(css(".comment > *")) == [
    "You came home, so he leaves a question on re.",
    "He echoes “mi fa sol” 2, 3 and 4 steps lower. You took up his question.",
  ]
}

test "his question isn't taken up on other keys, or later in the phrase" {
  (phrase, shape) = each(("fa sol la fa re do", "fa sol la fa"), ("do mi fa sol", "do mi fa sol"))
  tab = after_phrases(["sol mi do", phrase])
  expect detail(tab) == "He echoes “{shape}” 2 and 3 steps lower. {advice}"
}

test "a question that he never finished can't be taken up" {
  tab = after_phrases([])
  sing(tab, "sol mi do")
  wait(2s)
  expect clarinet_pitches().size == 2
  always(() => tab.count(css(".order, .invitation")) == 0, () => sing(tab, "mi fa sol mi re do"))
  wait_out_reply()
  expect detail(tab) == "He echoes “mi fa sol mi” 2 and 3 steps lower. {advice}"
}

test "a reload in the middle of his reply leaves its question open" {
  tab = after_phrases([])
  sing(tab, "sol mi do")
  wait(2s)
  expect numbered_keys(tab) == ""
  tab.reload()
  expect numbered_keys(tab) == "1st mi, 2nd fa, 3rd sol"
}

test "the keys that lit for his question are numbered from its last note, and through a replay" {
  tab = after_phrases([])
  sing(tab, "do")
  wait(2900ms)
  var lit = List<Text>()
  for _ in 0..2 {
    expect numbered_keys(tab) == ""
    lit += tab.texts(css(".shown span"))
    wait(400ms)
  }

  expect lit + tab.texts(css(".shown span")) == ["mi", "fa", "sol"]
  always(
    () => numbered_keys(tab) == "1st mi, 2nd fa, 3rd sol",
    () => {
      tab.click("Encore")
      wait(1s)
      tab.press(key_of("mi"))
    },
  )
}

test "the ribbon invites each of his four questions in turn, and then the first again" {
  tab = after_phrases([])
  for (reply, invited) in [
    ("ti la sol mi fa sol", "mi, fa, sol"),
    ("la sol fa mi do re", "mi, do, re"),
    ("ti sol mi sol la ti", "sol, la, ti"),
    ("ti la sol fa mi la", "fa, mi, la"),
    ("la sol fa mi fa sol", "mi, fa, sol"),
  ] {
    hear_out(tab, "DO")
    expect tab.texts(css(".note.role-echo, .note.role-ending")).join(" ") == reply
    expect tab.texts(css(".invitation")) == ["Begin with {invited} to take up his question"]
  }
}

test "a repeat is still the main motif, and the question is credited too" {
  tab = after_phrases(["sol mi do", "mi fa sol DO ti DO ti la"])
  expect detail(tab)
    == "He echoes “do ti” 2, 3 and 4 steps lower. He heard you play that shape twice. You took up his question."
  expect tab.texts(css(".credited, .credit")) == ["mi", "fa", "sol", "his question"]
  expect tab.count(css(".order, .invitation")) == 0
}

test "a theme comes back on other keys and in a new rhythm, but only at the opening" {
  tab = after_phrases(["do mi sol do mi sol sol"])
  blown = clarinet_pitches().size
  hear_out(tab, "re - fa la sol mi re")
  expect detail(tab)
    == "He echoes “re fa la” 2, 3 and 4 steps lower. You brought back the theme from exchange 1."
  expect Sound.play_clarinet.calls[blown..blown + 9].map(call => call.args.length)
    == [600, 300, 300, 600, 300, 300, 600, 300, 300]

  hear_out(tab, "sol re fa la")
  expect detail(tab) == "He echoes “sol re fa la” 1 and 3 steps lower. {advice}"
}

test "the longest theme that fits is the one that's brought back" {
  tab = after_phrases(["do mi sol fa", "do mi sol"])
  expect detail(tab).ends_with(advice)
  hear_out(tab, "re fa la sol do")
  expect detail(tab)
    == "He echoes “re fa la sol” 1 and 3 steps lower. You brought back the theme from exchange 1."
  expect tab.texts(css(".credited, .credit")) == ["re", "fa", "la", "sol", "theme from exchange 1"]
  expect tab.texts(css(".history small")) == ["You brought back the theme from exchange 1."]
}

test "taking up the question comes before a theme" {
  tab = after_phrases(["do re mi", "sol mi do", "mi fa sol mi re do"])
  expect detail(tab) == "He echoes “mi fa sol” 1, 3 and 5 steps lower. You took up his question."
}

test "a credit and his delight come with his first note, and outlast his giving way" {
  (phrase, delight) = each(
    ("mi fa sol", "My very question! How lovely!"),
    ("la fa re", "An old friend! What a delight!"),
  )

  signs = css(".credit, .history small")
  tab = after_phrases(["sol mi do"])
  sing(tab, phrase)
  wait(1590ms)
  expect tab.count(signs) == 0 and tab.texts(css(".remark")) == ["Allow me to see it home."]
  wait(20ms)
  expect tab.count(signs) == 2 and tab.texts(css(".remark")) == [delight]
  tab.click("Encore")
  wait(20s)
  expect tab.count(signs) == 2 and tab.is_visible("He gave way before he could finish.")
}

test "a bow that comes to nothing earns nothing, and makes no theme" {
  tab = after_phrases([])
  sing(tab, "do fa re")
  wait(1200ms)
  hear_out(tab, "ti")
  hear_out(tab, "do fa re")
  expect tab.count(css(".history li")) == 2 and tab.count(css(".credit, .history small")) == 0
}

test "a demonstration counts like any phrase" {
  tab = after_phrases(["sol mi do"])
  tab.click("Show me how")
  wait(15s)
  expect detail(tab).ends_with("twice. You took up his question.")
  tab.click("Show me how")
  wait(15s)
  expect detail(tab).ends_with("twice. You brought back the theme from exchange 2.")
}

test "starting over forgets his question and the themes" {
  tab = after_phrases(["do re mi", "sol mi do"])
  tab.click("Start over")
  tab.click("New duet")
  expect numbered_keys(tab) == ""
  hear_out(tab, "mi fa sol")
  expect detail(tab).ends_with(advice)
}
