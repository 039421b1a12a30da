import format { Flat }
import random
import test_tabs { BrowserTab, css, open_blank_tab, open_tab }
import ../characters/catalog { built_in }
import ../marking/hand { model_of, named, without }
import ../study/progress { Progress }
import ../study/record { Record, Tally }
import ../study/reminders { Reminder }
import ../study/schedule { Schedule }
import ../writing { go_on, hand_in, is_model_shown, opened_with, prompt, standing }

with test_tabs

fn flagged(tab: BrowserTab) -> List<Text> { tab.texts(css(".relatives .tile:has(.flag) .caption")) }

fn strokes_pictured(tab: BrowserTab, meaning: Str) -> Int {
  tab.count(css(".relatives [aria-label=\"Practice {meaning}\"] .ink"))
}

// Copies 本, and then leaves a stroke out of 木.
fn bring_up_book() -> BrowserTab {
  tab = open_tab("/characters/本")
  tab.click("Write it")
  hand_in(tab, model_of("本"))
  tab.visit("/characters/木")
  tab.click("Write it")
  hand_in(tab, without(model_of("木"), 0))
  tab
}

test "a relative that's coming up from memory is covered, and then counts" {
  set_time_limit(120s)
  tab = bring_up_book()
  expect flagged(tab) == ["book, origin", "rest"]
  expect ["book, origin", "rest", "grove"].map(one => strokes_pictured(tab, one)) == [0, 6, 8]
  go_on(tab, "Next")
  expect prompt(tab) == "book, origin" and not is_model_shown(tab)
  hand_in(tab, model_of("本"))
  expect standing(tab) == "1 of 3 from memory"
}

test "pressing a covered relative shows its model, and that doesn't count" {
  set_time_limit(120s)
  tab = bring_up_book()
  go_on(tab, "Practice book, origin")
  expect prompt(tab) == "book, origin" and is_model_shown(tab)
  hand_in(tab, model_of("本"))
  expect standing(tab) == "0 of 3 from memory"
}

// Each character is new, or has only been skipped, or has been written. Some that have one of
// `parts` are already waiting, because of a mistake in another part.
fn any_history(parts: [Text], seed: Int) -> Progress {
  var rng = random.new(seed), progress = Progress { schedule: Flat(Schedule { turn: 9 }) }
  for one in built_in {
    match rng.below(4) {
      0 => {}
      1 => progress.schedule.value.records[one.id] = Record { due: 30 }
      2 => progress.schedule.value.records[one.id] = Record { strokes: Tally { wrong: 1 } }
      else => progress.schedule.value.records[one.id] = Record {
        streak: 3,
        strokes: Tally { right: 4 },
      }
    }

    if parts.any(part => one.has_part(part)) and rng.below(3) == 0 {
      progress.reminders.push(Reminder { id: one.id, part: "another" })
    }
  }

  progress
}

// 体 is in both of the lists for 休.
test "just the relatives that come up covered have no picture, in any list" {
  set_time_limit(120s)
  (id, seed) = each(("休", 1), ("休", 2), ("明", 3), ("男", 4), ("本", 5))
  written = named(id)
  tab = opened_with(any_history(written.part_names(), seed), "/characters/{id}")
  tab.click("Write it")
  hand_in(tab, written.strokes.map(line => line.reversed()))
  expect tab.count(css(".relatives")) == written.part_names().size

  listed = tab.texts(css(".relatives .caption"))
  coming_up = flagged(tab)
  pictured = Map.of(listed, meaning => (meaning, strokes_pictured(tab, meaning)))
  var from_memory = List<Text>()
  go_on(tab, "Next")
  while tab.count(css(".reminder")) > 0 {
    expect coming_up.has(prompt(tab))
    if not is_model_shown(tab) { from_memory.push(prompt(tab)) }
    go_on(tab, "Skip")
  }

  expect not from_memory.is_empty()
  for one in built_in.filter(one => listed.has(one.meaning)) {
    lists = listed.count(meaning => meaning == one.meaning)
    wanted = if from_memory.has(one.meaning) { 0 } else { lists * one.strokes.size }
    expect (one.id, pictured[one.meaning]) == (one.id, wanted)
  }
}
