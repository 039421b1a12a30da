import test_tabs { BrowserTab, css, open_tab }
import ../marking/hand { shifted, without }
import ../words/setting { set, sized, word_named }
import ../writing { corrections, hand_in }
import ./glyph { path_of }

fn tag_places(tab: BrowserTab) -> Text { tab.attribute(css(".tag"), "transform") else "" }

test "her ink stays where it was, and a missing stroke is drawn in its own character"
    with test_tabs {
  tab = open_tab("/words")
  drawing = without(set("トル"), 3)
  hand_in(tab, drawing)
  expect tab.attribute(css(".marked-word"), "viewBox") == "0 0 1000 1000"
  expect tab.attribute(css(".piece:first-child .drawn:nth-of-type(3)"), "d") == path_of(drawing[0])
  expect tab.texts(css(".tag")) == ["A"] and tab.count(css(".flower")) == 0

  // That stroke of ル runs from 78% to 96% of the way across.
  (missing, sheet) = (tab.bounding_box(css(".missing")), tab.bounding_box(css(".marked-word")))
  expect 0.75 < (missing.x - sheet.x) / sheet.width < 0.8
}

test "a clean word gets a flower, and no tags" with test_tabs {
  tab = open_tab("/words")
  hand_in(tab, set("トル"))
  expect (tab.count(css(".flower")), tab.count(css(".tag")), tab.count(css(".red-pen")))
    == (1, 0, 0)
}

// This ト is from 100 to 237 across, and from 300 to 600 down.
test "each of the word's own corrections is drawn, with its tag above" with test_tabs {
  set_time_limit(120s)
  (left, side, drawn, tag) = each(
    (243, 300, "path.red-pen", "translate(240 225)"),
    (637, 300, ".close-up", "translate(437 225)"),
    (300, 180, "rect.red-pen", "translate(390 225)"),
  )

  tab = open_tab("/words")
  hand_in(tab, sized("ト", 100, 300, 300) + sized("ル", left, 300, side))
  expect corrections(tab).size == 1 and tab.count(css(drawn)) == 1 and tag_places(tab) == tag
  expect tab.count(css(".lit")) == 0
}

test "the sheet grows to show a missing stroke that belongs off the pad" {
  drawing = without(set("川口", :down), 5).map(line => shifted(line, 0, 200))
  attempt = WordAttempt(drawing, word_named("川口"), :down, 100, false)
  expect sheet_for(overlays(attempt)).bottom > 1060
}
