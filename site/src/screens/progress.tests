import format { Flat }
import test_tabs { BrowserTab, css, open_blank_tab, open_tab }
import ../marking/hand { model_of, without }
import ../study/progress { Progress }
import ../study/record { Record, Tally }
import ../study/schedule { Schedule }
import ../writing { hand_in, opened_with, prompt, standing }

with test_tabs

fn tally(right: Size, wrong: Size) -> Tally { Tally { right, wrong } }

// One character is learned, one has been tried, one was only skipped, and one has been deleted.
fn with_history() -> BrowserTab {
  var saved = Progress { schedule: Flat(Schedule { turn: 9 }) }
  saved.schedule.value.records["木"] = Record {
    streak: 3,
    strokes: tally(6, 0),
    order: tally(3, 3),
    direction: tally(5, 1),
    shape: tally(4, 2),
  }

  saved.schedule.value.records["口"] = Record {
    strokes: tally(0, 2),
    direction: tally(2, 0),
    shape: tally(1, 1),
  }

  saved.schedule.value.records["人"] = Record { due: 30 }
  saved.schedule.value.records["gone"] = Record {
    streak: 5,
    strokes: tally(5, 0),
    order: tally(5, 0),
  }

  saved.slips_by_part["mouth"] = 1
  saved.slips_by_part["tree"] = 3

  opened_with(saved, "/progress")
}

test "the totals add up each heading over the characters" {
  tab = with_history()
  expect tab.is_visible("2 of 62 characters written, and 1 learned.")
  expect tab.texts(css(".scores > div")) == [
    "Strokes 75% 6 of 8 right",
    "Order 50% 3 of 6 right",
    "Direction 87% 7 of 8 right",
    "Shape 62% 5 of 8 right",
  ]
  expect (tab.attribute(css(".scores > :first-child .bar span"), "style") else "").contains("75%")
}

test "the table has a row for each character that was written, and can be sorted" {
  tab = with_history()
  expect tab.texts(css("tbody tr")) == ["tree 6 100% 50% 83% 66%", "mouth 2 0% – 100% 50%"]
  expect tab.count(css("tbody tr:first-child .done")) == 3
  tab.click("Shape")
  expect tab.texts(css("tbody a")) == ["mouth", "tree"]
}

test "the worst part comes first, and leads to its characters" {
  tab = with_history()
  expect tab.texts(css(".troubles li")) == ["tree 3 mistakes", "mouth 1 mistake"]
  tab.click(css(".troubles li:first-child a"))
  expect tab.is_visible("10 characters with the part “tree”.")
}

test "Start over asks first, and then forgets everything" {
  tab = open_tab("/")
  hand_in(tab, without(model_of("木"), 0))
  tab.click("Progress")
  tab.click("Start over")
  tab.click("Cancel")
  expect tab.texts(css(".troubles li")) == ["tree 1 mistake"]
  tab.click("Start over")
  tab.click("Forget my marks")
  expect tab.is_visible("0 of 62 characters written, and 0 learned.")
  tab.click("Write one")
  expect prompt(tab) == "tree" and tab.is_disabled("Check")
}

test "two tabs add to the same record" {
  (first, second) = (open_tab("/"), open_tab("/"))
  hand_in(first, model_of("木"))
  hand_in(second, model_of("木").reversed())
  first.click("Progress")
  expect first.texts(css("tbody tr")) == ["tree 2 100% 50% 100% 100%"]
}

test "a damaged record doesn't stop the drill" {
  tab = open_blank_tab()
  tab.store(:local, "progress", `{"turn": -4`)
  tab.visit("/")
  expect prompt(tab) == "tree"
}

test "words have a table of their own, and Start over forgets them too" {
  var saved = Progress {}
  saved.words.schedule.value.turn = 3
  saved.words.schedule.value.records["日本"] = Record {
    streak: 3,
    strokes: tally(4, 0),
    shape: tally(1, 3),
  }

  saved.words.schedule.value.records["トル"] = Record {
    streak: 1,
    strokes: tally(1, 1),
    order: tally(2, 0),
  }

  saved.words.schedule.value.records["ツメ"] = Record { due: 30 }
  saved.words.schedule.value.records["gone"] = Record { streak: 5, strokes: tally(5, 0) }
  tab = opened_with(saved, "/progress")
  expect tab.is_visible("2 of 24 words written, and 1 learned.")
  expect tab.texts(css(".words tbody tr")) == ["Japan 4 100% – – 25%", "delete 2 50% 100% – –"]
  expect tab.count(css(".words .done")) == 4 and tab.count(css(".words .glyphs svg")) == 4
  tab.click("Start over")
  tab.click("Forget my marks")
  expect tab.count(css(".words")) == 0
  tab.click("Words")
  expect prompt(tab) == "delete" and standing(tab).starts_with("New.")
}
