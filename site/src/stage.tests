import test_tabs { BrowserTab, css, open_tab, wait }
import ./helpers { Silence, after_phrases, hear_out, key_of, sing, wait_out_reply }
import ./sound { Sound }

with test_tabs, Sound = Silence {}

// The player's pose, the Maestro's, and what he says.
fn scene(tab: BrowserTab) -> Text {
  poses = ["player", "maestro"].flat_map(
    who => ["bowing", "listening", "playing"].filter(pose => tab.count(css(".{who}.{pose}")) == 1)
  )
  "{poses.join(", ")}: {tab.texts(css(".remark")).join("")}"
}

test "he listens, bows, plays, and bows again" {
  tab = open_tab("/")
  expect scene(tab) == "bowing, bowing: After you."
  sing(tab, "sol mi")
  expect scene(tab) == "playing, listening: I am all ears."
  wait(1s)
  expect scene(tab) == "bowing, bowing: Allow me to see it home."
  wait(1s)
  expect scene(tab) == "listening, playing: Allow me to see it home."
  wait_out_reply()
  expect scene(tab) == "bowing, bowing: No, no. After you."
}

test "he begs your pardon when you come in" {
  tab = open_tab("/")
  sing(tab, "re do")
  wait(2s)
  expect scene(tab) == "listening, playing: Home! But may I ask…"
  tab.key_down(key_of("mi"))
  expect scene(tab) == "playing, listening: Oh, pardon me! After you."
}

test "he doesn't beg your pardon when you begin in silence" {
  tab = open_tab("/")
  sing(tab, "sol mi")
  wait(2s)
  tab.click("Encore")
  wait(1m)
  tab.key_down(key_of("mi"))
  expect scene(tab) == "playing, listening: I am all ears."
}

test "both heads sink with each exchange, until the cap and then the wig fall off" {
  set_time_limit(120s)
  tab = open_tab("/")
  tab.set_reduced_motion(true)
  var before = tab.bounding_boxes(css(".shut-eye"))
  for exchange in 1..=12 {
    hear_out(tab, "mi")
    eyes = tab.bounding_boxes(css(".shut-eye"))
    expect eyes[0].y > before[0].y + 1.0 and eyes[1].y > before[1].y + 1.0
    expect (tab.count(css(".fallen .cap")) == 1) == (exchange >= 5)
    expect (tab.count(css(".fallen .wig")) == 1) == (exchange >= 8)
    expect tab.count(css(".rose")) == min(exchange, 10)
    before = eyes
  }
}

test "his remarks and the roses run out, and the list goes on" {
  set_time_limit(120s)
  tab = after_phrases(["mi"; 10])
  expect tab.texts(css(".remark")) == ["I may need help getting up."]
  for _ in 11..=13 {
    hear_out(tab, "mi")
    expect tab.texts(css(".remark")) == ["After you… Maestro."]
  }

  expect tab.count(css(".history li")) == 13 and tab.count(css(".rose")) == 10
}

test "a reply that's cut short deepens the bow, an encore doesn't, and a new duet begins afresh" {
  set_time_limit(120s)
  tab = open_tab("/")
  expect bow_angle(tab) == "5"
  sing(tab, "sol mi")
  wait(2s)
  expect bow_angle(tab) == "30"
  hear_out(tab, "la")
  expect tab.is_visible("1. He gives way") and bow_angle(tab) == "47"
  tab.click("Encore")
  wait(1s)
  expect bow_angle(tab) == "47"
  wait(20s)
  expect bow_angle(tab) == "47"
  tab.click("Start over")
  tab.click("New duet")
  expect bow_angle(tab) == "5"
}

test "a finale deepens no bow and earns no rose, and its curtains meet behind the figures" {
  tab = open_tab("/")
  tab.set_reduced_motion(true)
  hear_out(tab, "mi")
  tab.click("Finale")
  wait(10s)
  expect scene(tab) == "bowing, bowing: Bravo! They adore you!"
  expect bow_angle(tab) == "30" and tab.count(css(".rose")) == 1
  curtains = tab.bounding_boxes(css(".curtain"))
  expect (curtains[0].x + curtains[0].width - curtains[1].x).abs() < 1.0
}

test "a bow that comes to nothing can be seen, but deepens no other and earns no rose" {
  tab = open_tab("/")
  for _ in 0..3 {
    tab.press(key_of("mi"))
    wait(1500ms)
    expect scene(tab) == "bowing, bowing: Allow me to see it home."
    expect bow_angle(tab) == "30" and tab.count(css(".rose")) == 0
  }

  wait(20s)
  expect bow_angle(tab) == "30" and tab.count(css(".rose")) == 1
}

// The angle that the figures are drawn with, to the nearest degree.
fn bow_angle(tab: BrowserTab) -> Text? {
  style = try tab.attribute(css(".stage > svg"), "style")
  (angle, _) = (try style.cut_text("--bow:").1).cut_text("deg")
  (try angle.trim().to_float()).to_fixed(0)
}
