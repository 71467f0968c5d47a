import test_tabs { css, open_tab }
import ./helpers { hear_out }

with test_tabs

test "on any screen, the keys stay in view and still, and no two labels collide" {
  set_time_limit(120s)
  (width, height) = each((360, 680), (390, 800), (700, 900), (1024, 700), (1366, 650))
  tab = open_tab("/")
  tab.resize(width, height)
  keys = tab.bounding_box(css(".keyboard"))
  expect keys.y + keys.height <= F64(height)

  ramble = "do re mi ".repeat(9)
  for phrase in ["do do sol sol la la sol", "DO", "sol sol sol sol sol", ramble, "fa"] {
    hear_out(tab, phrase)
    expect tab.bounding_box(css(".keyboard")) == keys
    expect not tab.overflows_horizontally(css("html"))
    labels = tab.bounding_boxes(css(".bracket span, .comment > *"))
    for i, label in labels {
      expect labels[..i].all(other => not other.overlaps(label)) and not label.overlaps(keys)
    }
  }
}

test "nothing that's pressed at random breaks the page" {
  set_time_limit(120s)
  open_tab("/").run_random_steps(80)
}

test "a phone on its side shows both figures, the whole score and the keys" {
  set_time_limit(120s)
  (width, height) = each((844, 390), (667, 320), (568, 320))
  tab = open_tab("/")
  tab.resize(width, height)
  keys = tab.bounding_boxes(css(".piano-key"))
  expect keys.size == 8 and keys.all(key => key.width >= 44.0 and key.height >= 44.0)

  for phrase in ["DO ti DO ti la", "do re mi", "do re do re do"] {
    hear_out(tab, phrase)
    expect tab.bounding_boxes(css(".piano-key")) == keys

    // The browser's box for a bent figure is far too large, so the two are compared shape by shape.
    maestro = tab.bounding_boxes(css(".maestro :not(g)"))
    for shape in tab.bounding_boxes(css(".player :not(g)")) {
      expect not maestro.any(other => other.overlaps(shape))
    }

    boxes = tab.bounding_boxes(css(".piano-key, .note span, .bracket span"))
    for i, box in boxes + tab.bounding_boxes(css(".figure, .bracket")) {
      expect box.x >= 0.0 and box.x + box.width <= F64(width)
      expect box.y >= 0.0 and box.y + box.height <= F64(height)
      expect boxes[..min(i, boxes.size)].filter(other => other.overlaps(box)) == []
    }
  }
}

test "a click on the background, even far from the stage, leaves the focus in the page" {
  tab = open_tab("/")
  tab.resize(1920, 1400)
  for (x, y) in [(5.0, 5.0), (960.0, 100.0), (1890.0, 700.0), (960.0, 1390.0)] {
    tab.point_at(css("html"), x, y)
    tab.pointer_down()
    tab.pointer_up()
    expect tab.is_focused(css("main"))
  }
}
