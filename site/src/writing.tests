// Steps that the page tests share.
import format { Flat }
import json
import test_tabs { BrowserTab, css, open_blank_tab, role, wait }
import ./marking/curve { Vector }
import ./marking/finger { Finger }
import ./marking/hand { named }
import ./marking/ink { Line }
import ./study/progress { Progress }
import ./study/record { Record, Tally }
import ./study/schedule { Schedule }
import ./words/setting { word_named }

pub const pad = css(".pad")

// Opens the page in a browser that has saved this progress.
pub fn opened_with(saved: Progress, address: Str = "/", window: (Int, Int)? = none) -> BrowserTab {
  tab = open_blank_tab()
  if window is some((width, height)) { tab.resize(width, height) }
  tab.store(:local, "progress", json.encode(saved))
  tab.visit(address)
  tab
}

// These built-in characters and words have been copied, and are due to be written from memory.
pub fn having_copied(ids: [Str], streak: Size = 0) -> Progress {
  var saved = Progress { schedule: Flat(Schedule { turn: 4 }) }
  for id in ids {
    record = Record { streak, strokes: Tally { right: 1 + streak } }
    edit schedule = if id.char_count() == 1 { saved.schedule } else { saved.words.schedule }
    schedule.value.records[id] = record
  }

  saved
}

// Opens Practice or Words, which asks for the first of these, covered.
pub fn asked_for(ids: [Str], streak: Size = 0, window: (Int, Int)? = none) -> BrowserTab {
  (address, meaning) = if ids[0].char_count() == 1 {
    ("/", named(ids[0]).meaning)
  } else {
    ("/words", word_named(ids[0]).meaning)
  }

  tab = opened_with(having_copied(ids, streak), address, window)
  expect prompt(tab) == meaning and not is_model_shown(tab)
  tab
}

pub fn write(tab: BrowserTab, strokes: [Line]) {
  for line in strokes {
    for at, point in line {
      tab.point_at(pad, F64(point.x), F64(point.y))
      if at == 0 { tab.pointer_down() }
    }

    tab.pointer_up()
  }
}

// Writes with a pointer that only ever lands on whole pixels.
pub fn write_on_pixels(tab: BrowserTab, drawing: [Line], finger: Finger) {
  box = tab.bounding_box(pad)
  corner = Vector { x: box.x.ceil() - box.x, y: box.y.ceil() - box.y }
  for pixels in finger.reports(drawing, 1) {
    for at, pixel in pixels {
      place = (corner + pixel) * (1000.0 / box.width)
      tab.point_at(pad, place.x, place.y)
      if at == 0 { tab.pointer_down() }
    }

    tab.pointer_up()
  }
}

pub fn hand_in(tab: BrowserTab, strokes: [Line]) {
  write(tab, strokes)
  tab.click("Check")
}

// A second press in the same place is ignored if it comes too soon.
pub fn go_on(tab: BrowserTab, button: Str) {
  wait(1s)
  tab.click(button)
  wait(1s)
}

// On the Words screen.
pub fn pick(tab: BrowserTab, meaning: Str) {
  go_on(tab, "Pick a word")
  go_on(tab, "Write {meaning}")
}

pub fn skip_to(tab: BrowserTab, meaning: Str) {
  for _ in 0..70 {
    if prompt(tab) == meaning { return }
    tab.click("Skip")
  }

  panic("it was never asked for")
}

// Presses Star on each one's own page, with no reload. It leaves the tab at Practice.
pub fn press_stars(tab: BrowserTab, meanings: [Str]) {
  for meaning in meanings {
    go_on(tab, "Characters")
    go_on(tab, meaning)
    go_on(tab, "Star")
  }

  go_on(tab, "Practice")
}

pub fn switch_of(tab: BrowserTab) -> Text {
  tab.texts(css(".segmented [aria-pressed=true]")).join("")
}

pub fn is_model_shown(tab: BrowserTab) -> Bool { tab.is_visible(role(:img, "The model")) }
pub fn standing(tab: BrowserTab) -> Text { tab.texts(css(".standing")).join("") }
pub fn strokes_on_pad(tab: BrowserTab) -> Int { tab.count(css(".pad .drawn")) }
pub fn prompt(tab: BrowserTab) -> Text { tab.texts(css("h1")).join("") }
pub fn verdicts(tab: BrowserTab) -> List<Text> { tab.texts(css(".verdicts li")) }
pub fn corrections(tab: BrowserTab) -> List<Text> { tab.texts(css(".corrections li")) }
