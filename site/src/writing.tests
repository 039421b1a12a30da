// Steps that the page tests share.
import test_tabs { BrowserTab, css, role, wait }
import ./marking/curve { Vector }
import ./marking/finger { Finger }
import ./marking/ink { Line }

pub const pad = css(".pad")

pub fn write(tab: BrowserTab, strokes: [Line]) {
  for line in strokes {
    for at, point in line {
      tab.point_at(pad, F64(point.x), F64(point.y))
      if at == 0 { tab.pointer_down() }
    }

    tab.pointer_up()
  }
}

// Writes with a pointer that only ever lands on whole pixels.
pub fn write_on_pixels(tab: BrowserTab, drawing: [Line], finger: Finger) {
  box = tab.bounding_box(pad)
  corner = Vector { x: box.x.ceil() - box.x, y: box.y.ceil() - box.y }
  for pixels in finger.reports(drawing, 1) {
    for at, pixel in pixels {
      place = (corner + pixel) * (1000.0 / box.width)
      tab.point_at(pad, place.x, place.y)
      if at == 0 { tab.pointer_down() }
    }

    tab.pointer_up()
  }
}

pub fn hand_in(tab: BrowserTab, strokes: [Line]) {
  write(tab, strokes)
  tab.click("Check")
}

// A second press in the same place is ignored if it comes too soon.
pub fn go_on(tab: BrowserTab, button: Str) {
  wait(1s)
  tab.click(button)
  wait(1s)
}

// On the Words screen.
pub fn pick(tab: BrowserTab, meaning: Str) {
  go_on(tab, "Pick a word")
  go_on(tab, "Write {meaning}")
}

pub fn skip_to(tab: BrowserTab, meaning: Str) {
  for _ in 0..70 {
    if prompt(tab) == meaning { return }
    tab.click("Skip")
  }

  panic("it was never asked for")
}

pub fn is_model_shown(tab: BrowserTab) -> Bool { tab.is_visible(role(:img, "The model")) }
pub fn standing(tab: BrowserTab) -> Text { tab.texts(css(".standing")).join("") }
pub fn strokes_on_pad(tab: BrowserTab) -> Int { tab.count(css(".pad .drawn")) }
pub fn prompt(tab: BrowserTab) -> Text { tab.texts(css("h1")).join("") }
pub fn verdicts(tab: BrowserTab) -> List<Text> { tab.texts(css(".verdicts li")) }
pub fn corrections(tab: BrowserTab) -> List<Text> { tab.texts(css(".corrections li")) }
